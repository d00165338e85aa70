import json

fn names(brief: Brief, part: Part) -> Text {
  brief.forms_for(part).map(form => form.label()).join(", ")
}

// What a preset ticks, in the parts where that differs from Usual.
fn differences(preset: Preset) -> List<Text> {
  (brief, usual) = (Brief.of(preset), Brief.of(:usual))
  Part.all
    .filter(part => names(brief, part) != names(usual, part))
    .map(part => "{part.label}: {names(brief, part)}")
}

test "Usual has every form but the five that are Flippers or None" {
  unticked = all_forms().filter(form => not Brief.of(:usual).has(form))
  expect unticked.map(form => "{form.part().label}: {form.label()}") == [
    "Horns: None",
    "Forelimbs: Flippers",
    "Forelimbs: None",
    "Hind legs: Flippers",
    "Hind legs: None",
  ]
}

test "each preset ticks what it's said to" {
  expect differences(:beast) == [
    "Forelimbs: Paws, Hooves, Pillars",
    "Hind legs: Paws, Hooves, Pillars",
    "Back: Bare, Hump, Sail, Quills, Spikes, Shell, Fungus, Tendrils",
  ]
  expect differences(:flier) == ["Back: Bat wing, Feathers, Fly wings"]
  expect differences(:serpent) == [
    "Body: Sinuous",
    "Forelimbs: None",
    "Hind legs: None",
    "Tail: Whip, Club, Stinger, Brush, Fin, Ridged, Forked, Spiral, Plumes",
  ]
  expect differences(:swimmer) == [
    "Horns: Frill, Lure, None",
    "Forelimbs: Flippers",
    "Hind legs: Flippers, None",
    "Back: Bare, Sail, Spikes, Shell",
    "Tail: Fin, Forked",
  ]
  expect Preset.all.map(preset => Brief.of(preset).label())
    == ["Usual", "Beast", "Flier", "Serpent", "Swimmer"]
}

test "Usual leaves every random gene as it is" {
  for part in Part.all {
    for form in 0..100 {
      expect Brief.of(:usual).fitted(part, Gene { form }) == Gene { form }
    }
  }
}

test "any ticking matches a plain set, and the dial reaches just the ticked forms" (
  preset: Preset,
  ticks: List<(Form, Bool)>,
) {
  var brief = Brief.of(preset), model = Set.of(all_forms().filter(form => preset.ticks(form)))
  for (form, is_ticked) in ticks {
    brief = brief.with_tick(form, is_ticked)
    if is_ticked {
      model.add(form)
    } else if model.count(other => other.part() == form.part()) > 1 {
      model.swap_remove(form)
    }
  }

  var reached = Set<Form>()
  for part in Part.all {
    for form in 0..100 {
      reached.add(form_of(part, brief.fitted(part, Gene { form })))
    }
  }

  expect all_forms().all(form => brief.has(form) == model.has(form)) and reached.same_as(model)
  expect json.decode<Brief>(json.encode(brief)) == brief
}

test "unticking everything leaves each part its last form" {
  var brief = Brief.of(:usual)
  for form in all_forms() { brief = brief.with_tick(form, false) }
  expect Part.all.map(part => names(brief, part)).join(", ")
    == "Upright, Ruff, Feelers, Lure, Pincers, Tentacles, Tendrils, Plumes"
  expect brief.label() == "Custom"
}

test "a saved brief that leaves a part with no form is refused" {
  saved = json.encode(Brief.of(:serpent))
  expect json.try_decode<Brief>(saved) == Brief.of(:serpent)
  expect json.try_decode<Brief>(saved.replace(`{"body":"sinuous"},`, "")) is none
}

test "the forms after one go round from the last to the first, and leave out unticked ones" {
  swimmer = Brief.of(:swimmer)
  expect swimmer.forms_after(:back(:spikes)) == [:back(:shell), :back(:bare), :back(:sail)]
  expect swimmer.forms_after(:horns(:absent)) == [:horns(:frill), :horns(:lure)]
  expect swimmer.forms_after(:forelimbs(:flippers)) == []
}
