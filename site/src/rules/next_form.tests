import random
import ../anatomy/anatomy { figure_of, form_name }
import ../anatomy/arms { ArmForm }
import ../anatomy/forms { all_forms }
import ../anatomy/legs { LegForm }
import ../helpers/samples { all_ticked, new_studio, offer_of }
import ./brief { Brief, Preset }
import ./cast { Cast }
import ./choices { apply }
import ./genome { Gene, Genome, absent_gene }
import ./likeness { likeness }
import ./studio { Studio }

// With nobody in the cast, no form is skipped.
fn uncast(seed: Int, brief: Brief) -> Studio {
  Studio(Plan { seed: "{seed}", cast: Cast(), brief })
}

fn press(edit session: Studio, part: Part) -> ignorable Genome {
  apply(edit session, :next_form(part))
  offer_of(session).genome
}

// A plain version of the rule, which walks down the brief's list a form at a time.
fn expected_form(plan: Plan, genes: Genome, part: Part) -> Form {
  (listed, current) = (all_forms(), form_of(part, genes.gene(part)))
  var at = listed.find(current) else panic("every form is listed")
  loop {
    at = (at + 1) % listed.size
    form = listed[at]
    if form == current or plan.locks.has(part) { return current }
    if form.part() != part or not plan.brief.has(form) { continue }
    var tried = genes
    tried.set(part, form.given_to(genes.gene(part)))
    shape = stamp_of(settled(tried, plan.locks))
    if plan.cast.members.all(member => likeness(shape, member.stamp) < plan.cast.limit) {
      return form
    }
  }
}

test "each press gives the next form that the brief, the locks and the cast allow" {
  set_time_limit(120s)
  (seed, preset) = (each(0..4), Preset.all[each(0..5)])
  var rng = random.new(seed * 5 + Int(preset))
  cast = Cast.stock().with_limit(35)
  var session = Studio(Plan { seed: "{seed}", cast, brief: Brief.of(preset) })
  locked = Part.all[rng.below(8)]
  session.lock(locked, offer_of(session).genome.gene(locked))
  for _ in 0..16 {
    (part, before) = (Part.all[rng.below(8)], copy session)
    was = offer_of(before).genome
    now = press(edit session, part)
    expect form_of(part, now.gene(part)) == expected_form(before.plan, was, part)
    expect Part.all.all(
      other => other == part
        or form_name(other, now.gene(other)) == form_name(other, was.gene(other))
    )

    expect session.plan == before.plan and session.plan.permits(offer_of(session))
    if form_name(part, now.gene(part)) == form_name(part, was.gene(part)) {
      expect session == before
    }
  }
}

test "a part that the pose doesn't depend on goes round, and nothing else moves" {
  set_time_limit(120s)
  var session = uncast(each(0..3), Brief.of(Preset.all[each(0..5)]))
  start = offer_of(session).genome
  for part in [Part.head, :back, :tail] {
    before = offer_of(session).genome
    for _ in session.plan.brief.forms_for(part) {
      var genes = press(edit session, part)
      genes.genes[Int(part)].form = before.gene(part).form
      expect genes == before
    }
  }

  expect figure_of(offer_of(session).genome).bones == figure_of(start).bones
}

test "Flippers keep a limb's proportions, and the form after None has middling ones" {
  var session = new_studio("amber fox")
  session.lock(:head, offer_of(session).genome.gene(:head))
  session.set_brief(all_ticked())
  for member in 0..4 { session.remove_member(member) }
  pincers = offer_of(session).genome.gene(:forelimbs)
  flippers = press(edit session, :forelimbs).gene(:forelimbs)
  expect flippers == Gene { ..pincers, form: flippers.form, special: :flippers }
  expect press(edit session, :forelimbs).gene(:forelimbs) == absent_gene
  paws = press(edit session, :forelimbs).gene(:forelimbs)
  expect (form_name(:forelimbs, paws), paws.girth, paws.bend, paws.flair) == ("Paws", 50, 50, 50)
  for _ in 0..5 { press(edit session, :horns) }
  expect offer_of(session).genome.gene(:horns) == absent_gene
  expect press(edit session, :horns).gene(:horns)
    == Gene { form: 0, length: 50, girth: 50, bend: 50, flair: 50 }
}

test "feet stay level through every body and every pair of limbs" {
  set_time_limit(120s)
  var session = uncast(each(0..6), all_ticked())
  for _ in 0..12 {
    for part in [Part.body, :forelimbs, :hindlimbs] {
      genes = press(edit session, part)
      if ArmForm.of(genes.gene(:forelimbs)).legs is none { continue }
      if not LegForm.of(genes.gene(:hindlimbs)).stands() { continue }
      figure = figure_of(genes)
      fore = figure.bounds_of(:forelimbs) else panic("a leg has bones")
      hind = figure.bounds_of(:hindlimbs) else panic("a leg has bones")
      expect (fore.bottom - hind.bottom).abs() <= 30
    }
  }
}

test "a serpent has no bulge at any of its necks" {
  var session = uncast(each(0..6), Brief.of(:serpent))
  for _ in 0..7 {
    bones = figure_of(press(edit session, :neck)).bones
    neck = bones.first_where(bone => bone.part == :neck) else panic("a neck has bones")
    tail = bones.first_where(bone => bone.part == :tail) else panic("a tail has bones")
    expect (neck.start_radius - bones[neck.parent].end_radius).abs() <= 25
    expect tail.start_radius <= bones[1].start_radius + 25
  }
}

test "at the loosest limit, a press still can't turn the offer into a member" {
  var session = Studio(Plan { seed: "amber fox", cast: Cast().with_limit(90) })
  offer = offer_of(session)
  :found(double, _) = next_form(session.plan, offer, :body) else panic("there's another body")
  var cast = copy session.plan.cast
  cast.add(:creature(double))
  :found(changed, skipped) =
    next_form(Plan { ..session.plan, cast }, offer, :body) else panic("there's a third body")
  expect skipped == [:body(:sinuous)] and form_name(:body, changed.genome.gene(:body)) == "Waisted"
}

test "a press does nothing when there's no offer" {
  var session = uncast(0, Brief.of(:usual))
  only = offer_of(session)
  for part in Part.all { session.lock(part, only.genome.gene(part)) }
  session.judge(:keep)
  before = copy session
  apply(edit session, :next_form(:tail))
  expect session.outcome.offer is none and session == before
}
