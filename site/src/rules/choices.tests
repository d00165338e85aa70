import json
import ./cast { Cast }
import ./search { Plan }
import ./studio { Snapshot }

type Choices = List<Choice> where it.size <= 8

fn with_two_keepers(seed: Str) -> Studio {
  var session = Studio(Plan { seed, cast: Cast.sample() })
  for _ in 0..2 { apply(edit session, :judge(:keep)) }
  session
}

// The page can name only a keeper that exists.
fn aimed(choice: Choice, keepers: Int) -> Choice {
  match choice {
    :pull_back(_) | :set_on_sheet(_, _) | :recruit(_) if keepers == 0 => :judge(:keep)
    :pull_back(keeper) => :pull_back(keeper.floor_mod(keepers))
    :set_on_sheet(keeper, is_on_sheet) => :set_on_sheet(keeper.floor_mod(keepers), is_on_sheet)
    :recruit(keeper) => :recruit(keeper.floor_mod(keepers))
    else => choice
  }
}

fn reloaded(session: Studio) -> Studio {
  text = json.encode(Snapshot { plan: session.plan, outcome: session.outcome })
  saved = json.decode<Snapshot>(text)
  Studio.resume(saved.plan, saved.outcome)
}

test "any choices give the same session, with or without reloads" (seed: Text, choices: Choices) {
  set_time_limit(120s)
  var steady = with_two_keepers(seed), interrupted = copy steady
  for drawn in choices {
    choice = aimed(drawn, steady.plan.family.keepers.size)
    apply(edit steady, choice)
    apply(edit interrupted, choice)
    interrupted = reloaded(interrupted)
    expect interrupted == steady
  }
}
