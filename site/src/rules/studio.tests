import ../anatomy/anatomy { figure_of, form_name }
import ../anatomy/forms { all_forms }
import ../helpers/samples {
  all_ticked, judge_each, new_studio, offer_of, reloaded, scan_with, stock_genes,
}
import ./family { Creature }
import ./genome { Genome }
import ./misreading { Misreading }

test "only the creatures that are kept join the family" {
  var session = new_studio("moth")
  judged = judge_each(edit session, "kdkdd")
  expect session.plan.family.keepers.map(keeper => keeper.creature) == [judged[0], judged[2]]
  expect session.plan.recent_discards == [judged[4], judged[3], judged[1]]
  expect session.plan.verdicts == 5 and session.plan.misses == 2
}

test "the same seed and verdicts give the same creatures, and others don't" {
  var session = new_studio("moth")
  first_run = judge_each(edit session, "kdkkdkdk")
  session.restart("moth")
  expect judge_each(edit session, "kdkkdkdk") == first_run
  session.restart("moth")
  expect judge_each(edit session, "dkdkkdkk") != first_run
  session.restart("moths")
  expect judge_each(edit session, "kdkkdkdk").all(creature => not first_run.has(creature))
}

// If this fails, a change has given every seed that people have written down a new meaning.
test "a seed gives the creatures that it always has" {
  var session = new_studio("amber fox")
  judge_each(edit session, "kdkkdkkdk")
  names = session.plan.family.keepers.map(keeper => keeper.creature.name)
  expect names == ["Braezzling", "Jaelka", "Koduk", "Lothuk", "Snugu", "Traezus"]
}

test "saving, tidying the sheet and trying a setting don't change what comes next" {
  var plain = new_studio("moth")
  judge_each(edit plain, "kkdk")
  var fiddled = reloaded(plain)
  fiddled.set_on_sheet(0, false)
  fiddled.set_cast(Cast.stock().with_limit(30))
  fiddled.set_drift(:wild)
  fiddled.set_cast(Cast.stock())
  fiddled.set_drift(:roaming)
  expect judge_each(edit fiddled, "kdkk") == judge_each(edit plain, "kdkk")
}

test "a saved offer that breaks a rule is replaced" {
  session = new_studio("moth")
  impostor = Creature { ..offer_of(session), genome: stock_genes(0) }
  resumed = Studio.resume(session.plan, Outcome { offer: impostor, turned_away: 0 })
  expect offer_of(resumed) == offer_of(session)
}

test "a lock leaves the offer in place, and outlasts a pull back and a new line" {
  var session = new_studio("moth")
  liked = offer_of(session)
  session.lock(:head, liked.genome.gene(:head))
  expect offer_of(session) == liked
  var seen = judge_each(edit session, "dkkd")
  session.pull_back(0)
  seen += judge_each(edit session, "kdk")
  session.start_new_line()
  seen += judge_each(edit session, "kdk")
  expect seen.all(creature => creature.genome.gene(:head) == liked.genome.gene(:head))
}

test "with every part locked, the one possible creature is offered only once" {
  var session = new_studio("moth")
  only = offer_of(session)
  for part in Part.all { session.lock(part, only.genome.gene(part)) }
  session.judge(each(Verdict.keep, Verdict.discard))
  expect session.outcome.offer is none
  session.judge(:keep)
  expect session.plan.verdicts == 1
  session.unlock([:tail])
  expect offer_of(session).genome.gene(:tail) != only.genome.gene(:tail)
}

test "fifty keepers in a row are all unlike each other" {
  set_time_limit(120s)
  var session = new_studio("moth")
  kept = judge_each(edit session, "k".repeat(50))
  for i, later in kept {
    expect kept[..i].all(earlier => likeness(earlier.stamp, later.stamp) < 65)
  }
}

test "no one form takes over a sheet of fifty" {
  set_time_limit(120s)
  var session = new_studio("amber fox")
  kept = judge_each(edit session, "k".repeat(50))
  for part in Part.all {
    forms = kept.map(creature => form_name(part, creature.genome.gene(part)))
    expect forms.all(form => forms.count(other => other == form) < 25)
  }
}

test "another tab's keeper doesn't get the stamp of a different one that had its number here" {
  var here = new_studio("moth"), there = new_studio("moth")
  judge_each(edit here, "kk")
  judge_each(edit there, "kdkk")
  expect Studio.resume(there.plan, there.outcome, checked: here.plan.family) == there
}

test "a warning never changes an offer" {
  var plain = new_studio("moth"), warned = new_studio("moth")
  double = offer_of(plain).stamp
  scan = scan_with(double, double)
  misreading = each(Misreading.broken_outline, Misreading.rectangle)
  plain.add_picture("Hero", scan)
  warned.add_picture("Hero", Scan { ..scan, misreading })
  expect warned.outcome == plain.outcome and offer_of(warned).stamp != double
  expect judge_each(edit warned, "kdkk") == judge_each(edit plain, "kdkk")
}

test "with everything ticked, every form is offered" {
  set_time_limit(120s)
  var session = new_studio("moth")
  session.set_brief(all_ticked())
  session.set_drift(:wild)
  seen = judge_each(edit session, "kdd".repeat(50))
    .flat_map(creature => Part.all.map(part => form_of(part, creature.genome.gene(part))))
  expect all_forms().filter(form => not seen.has(form)) == []
}

// Ticks that creature's eight forms, and no others.
fn only_forms_of(genome: Genome) -> Brief {
  var brief = Brief.of(:usual)
  for part in Part.all {
    brief = brief.with_tick(form_of(part, genome.gene(part)), true)
  }

  for form in all_forms() {
    if form != form_of(form.part(), genome.gene(form.part())) {
      brief = brief.with_tick(form, false)
    }
  }

  brief
}

test "the narrowest brief never stops the search by itself" (genome: Genome, drift: Drift) {
  set_time_limit(120s)
  var session = Studio(Plan { seed: "moth", cast: Cast(), drift, brief: only_forms_of(genome) })
  judged = judge_each(edit session, "kd")
  expect Set.of(
    (judged + [offer_of(session)]).map(creature => figure_of(creature.genome).bones)
  ).size == 3
}

test "an offer with one pair of legs stands on them" {
  set_time_limit(120s)
  lone = each(Part.forelimbs, Part.hindlimbs)
  var brief = Brief.of(:beast)
  for form in reverse all_forms() {
    if form.part() == lone { brief = brief.with_tick(form, form.special() is not none) }
  }

  var session = Studio(Plan { seed: "moth", cast: Cast.stock(), brief })
  for creature in judge_each(edit session, "kd".repeat(10)) {
    figure = figure_of(creature.genome)
    feet = figure.bounds_of(if lone == :forelimbs { :hindlimbs } else { :forelimbs })
    expect creature.genome.gene(lone).special is not none
    expect feet is some(sole) and figure.bounds().bottom <= sole.bottom + 70
  }
}
