import ../anatomy/forms { form_of }
import ../helpers/samples { new_studio, offer_of, reloaded, scan_with, stock_genes }
import ./breeding { stamp_of }
import ./family { Creature }
import ./likeness { likeness }
import ./search { find_offer }

type Choices = List<Choice> where it.size <= 8

fn with_two_keepers(seed: Str) -> Studio {
  var session = new_studio(seed)
  for _ in 0..2 { apply(edit session, :judge(:keep)) }
  session
}

// The page can name only a keeper that exists.
fn aimed(choice: Choice, keepers: Int) -> Choice {
  match choice {
    :pull_back(_) | :set_on_sheet(_, _) | :recruit(_) if keepers == 0 => :judge(:keep)
    :pull_back(keeper) => :pull_back(keeper.floor_mod(keepers))
    :set_on_sheet(keeper, is_on_sheet) => :set_on_sheet(keeper.floor_mod(keepers), is_on_sheet)
    :recruit(keeper) => :recruit(keeper.floor_mod(keepers))
    else => choice
  }
}

test "any choices give the same session, with or without reloads" (seed: Text, choices: Choices) {
  set_time_limit(120s)
  var steady = with_two_keepers(seed), interrupted = copy steady
  for drawn in choices {
    choice = aimed(drawn, steady.plan.family.keepers.size)
    apply(edit steady, choice)
    apply(edit interrupted, choice)
    interrupted = reloaded(interrupted)
    expect interrupted == steady
  }
}

// Every kind of choice, with settings that do and don't rule out the creature on offer. The
// first is a lock.
fn choices_about(offer: Creature, plan: Plan) -> List<Choice> {
  stranger = stamp_of(stock_genes(3))
  [
    :toggle_lock(:head, offer.genome.gene(:head)),
    :toggle_lock(:tail, stock_genes(0).gene(:tail)),
    :unlock_all,
    :judge(:keep),
    :judge(:discard),
    :pull_back(0),
    :start_new_line,
    :restart(plan.seed),
    :set_on_sheet(0, false),
    :set_drift(:subtle),
    :set_limit(60),
    :set_limit(30),
    :recruit(0),
    :remove_member(2),
    :add_picture("Stranger", Scan { ..scan_with(stranger, stranger), misreading: :rectangle }),
    :add_picture("Double", scan_with(stranger, offer.stamp)),
    :choose_preset(:flier),
    :set_tick(form_of(:head, offer.genome.gene(:head)), false),
    :set_tick(form_of(:tail, offer.genome.gene(:tail)), false),
    :next_form(:head),
    :next_form(:horns),
  ]
}

test "after a lock, any two choices and reloads leave the offer just when they should" {
  set_time_limit(300s)
  var session = with_two_keepers("amber fox"), is_held = false
  for turn in 0..3 {
    offer = offer_of(session)
    listed = choices_about(offer, session.plan)
    picked = if turn == 0 { listed[0] } else { listed[each(0..listed.size)] }
    choice = aimed(picked, session.plan.family.keepers.size)
    apply(edit session, choice)
    session = reloaded(session)
    plan = session.plan
    if choice is :next_form(part) and not plan.locks.has(part) {
      changed = offer_of(session)
      expect (changed.name, changed.parents) == (offer.name, offer.parents)
      expect form_of(part, changed.genome.gene(part)) != form_of(part, offer.genome.gene(part))
      is_held = true
      continue
    }

    is_on_brief = Part.all.all(part => {
      plan.locks.has(part) or plan.brief.has(form_of(part, offer.genome.gene(part)))
    })

    stays = is_on_brief and match choice {
      :judge(_) | :pull_back(_) | :start_new_line | :restart(_) => false
      :toggle_lock(part, gene) => offer.genome.gene(part) == gene
      :unlock_all | :set_on_sheet(_, _) | :next_form(_) => true
      else => is_held and plan.cast.members.all(member => {
        [member.stamp, member.filled else member.stamp].all(
          reading => likeness(offer.stamp, reading) < plan.cast.limit
        )
      })
    }

    is_held = stays and (is_held or (choice is :toggle_lock(part, _) and plan.locks.has(part)))
    expected = if stays { some(offer) } else { find_offer(plan).offer }
    expect session.outcome.offer?.name == expected?.name and session.outcome.offer == expected
  }
}
