import json
import random
import test_tabs { BrowserTab, css, open_tab, role }
import ../anatomy/anatomy { form_name }
import ../anatomy/forms { all_forms }
import ../files/drawings { Traced }
import ../helpers/page {
  brief_shown, click_lock, edit_brief, form_shown, offered, part_picture, play, save_file,
  saved_offer, saved_session, set_limit, start_from,
}
import ../helpers/samples { drawing_of, model_after, offer_after, stock_monster }
import ../rules/brief { Brief }
import ../rules/family { Creature }
import ../rules/genome { Part }
import ../rules/likeness { likeness }
import ../shape/figure { area_within }

with test_tabs

test "the brief has a name, a picture and a tick for every form" {
  tab = open_tab("/")
  tab.click("Brief: Usual")
  expect tab.texts(css("dialog legend")) == Part.all.map(part => "{part.label}")
  expect tab.texts(css("dialog .name")) == all_forms().map(form => form.label())
  expect tab.count(css("dialog label .swatch path")) == 77
  expect tab.count(css("dialog input:checked")) == 72
  expect not tab.is_checked("Horns: None") and tab.is_checked("Horns: Lure")
}

test "a preset replaces every tick in one step, and can be edited" {
  tab = open_tab("/")
  tab.click("Brief: Usual")
  for control in ["Neck: Swan", "Serpent"] { tab.click(control) }
  expect tab.texts(css("dialog [aria-pressed=true]")) == ["Serpent"]
  expect tab.is_checked("Neck: Swan") and not tab.is_checked("Body: Hulking")
  expect tab.is_checked("Body: Sinuous") and tab.is_disabled("Body: Sinuous")
  tab.click("Body: Lean")
  expect tab.is_visible("Your brief: Custom") and tab.count(css("dialog [aria-pressed=true]")) == 0
  expect not tab.is_disabled("Body: Sinuous")
  tab.click("Close")
  var undone = List<Text>()
  for _ in 0..3 {
    tab.click("Undo")
    undone.push(brief_shown(tab))
  }

  expect undone == ["Serpent", "Custom", "Usual"] and offered(tab) == "Braezzling"
  for _ in 0..2 { tab.click("Redo") }
  expect brief_shown(tab) == "Serpent" and form_shown(tab, :body) == "Sinuous"
}

test "a brief that's open follows another tab, and both tabs' ticks count" {
  (first, second) = (open_tab("/"), open_tab("/"))
  for tab in [first, second] { tab.click("Brief: Usual") }
  first.click("Flier")
  second.click("Back: Bat wing")
  first.click("Back: Feathers")
  for tab in [first, second] {
    expect not tab.is_checked("Back: Bat wing") and tab.is_disabled("Back: Fly wings")
    tab.click("Close")
    expect brief_shown(tab) == "Custom" and form_shown(tab, :back) == "Fly wings"
  }
}

test "a session that was saved before there were briefs opens with Usual" {
  tab = open_tab("/")
  play(tab, "kd")
  (saved, field) =
    (json.encode(saved_session(tab)), `"brief":` + json.encode(Brief.of(:usual)) + ",")
  expect saved.contains(field) and not saved.contains("special")
  edit_brief(tab, ["Swimmer"])
  tab.store(:unsent, "session", saved.replace(field, ""))
  tab.reload()
  expect brief_shown(tab) == "Usual" and offered(tab) == "Jaelka"
  play(tab, "k")
  expect offered(tab) == offer_after("kdk").name
}

test "the brief works by keyboard, and gives no verdict while it's open" {
  tab = open_tab("/")
  tab.press_in("Brief: Usual", "enter")
  expect tab.is_focused("Close")
  for key in ["right", "tab", "tab", "enter"] { tab.press(key) }
  expect tab.is_visible("Your brief: Beast")
  for key in ["tab", "tab", "tab", "tab", "space"] { tab.press(key) }
  expect tab.is_focused("Body: Barrel") and not tab.is_checked("Body: Barrel")
  tab.press("escape")
  expect tab.is_focused("Brief: Custom") and tab.texts(css("#tally")) == ["0 of 50 kept"]
}

test "the brief fits a phone, and can be closed from its far end" {
  set_time_limit(120s)
  tab = open_tab("/")
  tab.resize(320, 640)
  tab.click("Brief: Usual")
  tab.click("Tail: Plumes")
  (sheet, close) = (tab.bounding_box(role(:dialog)), tab.bounding_box("Close"))
  expect sheet.x >= 0 and sheet.x + sheet.width <= 320 and 0 <= close.y < 100
  expect not tab.overflows_horizontally(role(:dialog))
  expect not tab.overflows_horizontally(css("dialog .segmented"))
}

// The rest are whole sessions that are bred to a brief.

const beast_limbs: List<Text> = ["Paws", "Hooves", "Pillars"]
const wings: List<Text> = ["Bat wing", "Feathers", "Fly wings"]

fn open_with(controls: [Str]) -> BrowserTab {
  tab = open_tab("/")
  edit_brief(tab, controls)
  tab
}

fn keepers(tab: BrowserTab) -> List<Creature> {
  saved_session(tab).plan.family.keepers.map(keeper => keeper.creature)
}

fn forms_in(creature: Creature) -> List<Text> {
  Part.all.map(part => form_name(part, creature.genome.gene(part)))
}

fn has_beast_limbs(tab: BrowserTab) -> Bool {
  beast_limbs.has(form_shown(tab, :forelimbs)) and beast_limbs.has(form_shown(tab, :hindlimbs))
}

test "Beast gives fifty wingless beasts, and the same fifty after starting over" {
  set_time_limit(300s)
  tab = open_with(["Beast"])
  for _ in 0..50 {
    expect has_beast_limbs(tab) and not wings.has(form_shown(tab, :back))
    play(tab, "k")
  }

  first = keepers(tab)
  start_from(tab, "amber fox")
  tab.reload()
  expect brief_shown(tab) == "Beast" and keepers(tab).is_empty()
  play(tab, "k".repeat(50))
  expect first.size == 50 and keepers(tab) == first
}

test "Usual gives the creatures that it always has, and another brief leaves them as they are" {
  set_time_limit(120s)
  tab = open_with(["Serpent", "Usual"])
  expect offered(tab) == "Braezzling"
  expect play(tab, "kdkkdkkdk") == ["Braezzling", "Jaelka", "Koduk", "Lothuk", "Snugu", "Traezus"]
  edit_brief(tab, ["Swimmer"])
  tab.reload()
  usual = model_after("kdkkdkkdk").plan
  tab.click(role(:tab, "Sheet"))
  expect tab.texts(css(".contact-sheet .tile"))
    == usual.family.keepers.map(keeper => keeper.title())
  for i, keeper in usual.family.keepers {
    expect tab.attribute(css(".tile:nth-child({i + 1}) path"), "d") == drawing_of(keeper.creature)
  }

  tab.click(role(:tab, "Cast"))
  expect tab.texts(css(".members h3")) == ["Dire wolf", "Dragon", "Mammoth", "Mantis"]
  for i, member in usual.cast.members {
    expect tab.attribute(css(".members li:nth-child({i + 1}) .pictures > :first-child path"), "d")
      == drawing_of(stock_monster(member))
  }
}

test "ticks that match a preset are that preset, in any order, and the last can't be removed" {
  set_time_limit(120s)
  var backs = ["Bare", "Hump", "Sail", "Quills", "Spikes", "Shell", "Fungus", "Tendrils"]
  var rng = random.new(each(0..2))
  rng.shuffle(edit backs)
  (tab, preset) = (open_tab("/"), open_tab("/", browser: "laptop"))
  for back in backs { edit_brief(tab, ["Back: {back}"]) }
  edit_brief(preset, ["Flier"])
  expect brief_shown(tab) == "Flier"
  for either in [tab, preset] { play(either, "k".repeat(10)) }
  expect keepers(tab) == keepers(preset)

  edit_brief(tab, ["Back: Bat wing", "Back: Feathers"])
  expect brief_shown(tab) == "Custom" and tab.is_disabled("Untick back: Fly wings")
  tab.click("Brief: Custom")
  expect tab.is_checked("Back: Fly wings") and tab.is_disabled("Back: Fly wings")
}

test "a lock beats the brief, and unlocking that part replaces even a held offer" {
  set_time_limit(120s)
  tab = open_tab("/")
  wing = part_picture(tab, :back)
  click_lock(tab, :back)
  expect tab.count(css(".override")) == 0
  edit_brief(tab, ["Beast"])
  expect offered(tab) != "Braezzling"
  for verdict in ["", "k", "d", "k", "d"] {
    play(tab, verdict)
    expect part_picture(tab, :back) == wing and has_beast_limbs(tab)
    expect tab.texts(css(".parts li:nth-child(7) .override")) == ["The lock overrides the brief."]
  }

  (fifth, head) = (offered(tab), part_picture(tab, :head))
  for part in [Part.head, :back] { click_lock(tab, part) }
  expect offered(tab) != fifth and part_picture(tab, :head) == head
  expect not wings.has(form_shown(tab, :back)) and tab.count(css(".override")) == 0
}

test "a held offer stays through a change of brief just when it's still allowed" {
  set_time_limit(120s)
  tab = open_tab("/")
  play(tab, "k")
  expect (offered(tab), form_shown(tab, :back), form_shown(tab, :tail))
    == ("Brezra", "Bat wing", "Plumes")
  head = part_picture(tab, :head)
  click_lock(tab, :head)
  edit_brief(tab, ["Flier"])
  expect offered(tab) == "Brezra"
  tab.click("Untick head: Maw")
  expect offered(tab) == "Brezra"
  tab.click("Untick tail: Plumes")
  expect offered(tab) != "Brezra"
    and part_picture(tab, :head) == head
    and form_shown(tab, :tail) != "Plumes"
  tab.click("Undo")
  expect offered(tab) == "Brezra" and saved_session(tab).plan.brief.has(:tail(:plumes))
  tab.click("Subtle")
  expect offered(tab) == "Brezra"
}

test "a keeper outside the brief breeds serpents, whose missing limbs can be locked" {
  set_time_limit(300s)
  tab = open_tab("/")
  play(tab, "k")
  edit_brief(tab, ["Serpent"])
  tab.click(css(".strip .tile"))
  tab.click("Pull the line back here")
  expect tab.texts(css(".parents .tile")) == ["01 Braezzling"]
  for _ in 0..20 {
    expect [Part.body, :forelimbs, :hindlimbs].map(part => form_shown(tab, part))
      == ["Sinuous", "None", "None"]
    expect tab.attribute(css("[data-part=forelimbs]"), "d") == ""
    expect tab.attribute(css("[data-part=hindlimbs]"), "d") == ""
    play(tab, "k")
  }

  tab.click(role(:tab, "Sheet"))
  sheet = save_file(tab, "Save the sheet", :solid_svg).text()
  for keeper in saved_session(tab).plan.family.keepers {
    outline = Traced.of(keeper).outline
    expect sheet.contains("\"{outline.path()}\"")
    expect outline.loops.count(points => area_within(points) > 0) == 1
  }

  tab.click(role(:tab, "Breed"))
  click_lock(tab, :forelimbs)
  edit_brief(tab, ["Usual"])
  for verdict in "kdkdkdkdkd".chars {
    expect form_shown(tab, :forelimbs) == "None"
    expect form_shown(tab, :hindlimbs) is not "None" | "Flippers" | ""
    play(tab, "{verdict}")
  }
}

test "one form of each part still gives variety, and the notice names the brief if it doesn't" {
  set_time_limit(300s)
  forms: List<Text> = ["Hulking", "Swan", "Maw", "Lance", "Pincers", "Talons", "Bat wing", "Plumes"]
  tab = open_tab("/")
  tab.click("Brief: Usual")
  for form in all_forms() {
    if form.special() is none and form.label() != forms[Int(form.part())] {
      tab.click("{form.part().label}: {form.label()}")
    }
  }

  expect tab.count(css("dialog input:checked")) == 8
  tab.click("Close")
  play(tab, "k".repeat(20))
  kept = keepers(tab)
  expect Set.of(kept.map(creature => drawing_of(creature))).size == 20
  members = saved_session(tab).plan.cast.members
  for creature in kept {
    expect forms_in(creature) == forms
    expect members.all(member => likeness(creature.stamp, member.stamp) < 45)
  }

  set_limit(tab, 25)
  expect offered(tab) == "" and tab.has_text(css(".stuck"), "Your brief (Custom) may be the cause.")
  set_limit(tab, 45)
  expect offered(tab) != "" and tab.count(css(".stuck")) == 0
}

test "every ticked form of a swimmer turns up, and one in the cast rules out its like" {
  set_time_limit(300s)
  tab = open_with(["Swimmer"])
  tab.click("Wild")
  var seen = Set<Text>()
  for turn in 0..100 {
    for part in [Part.horns, :forelimbs, :hindlimbs, :back, :tail] {
      seen.add("{part.label}: {form_shown(tab, part)}")
    }

    play(tab, if turn % 2 == 0 { "k" } else { "d" })
  }

  expect seen.keys().sorted() == [
    "Back: Bare", "Back: Sail", "Back: Shell", "Back: Spikes", "Forelimbs: Flippers",
    "Hind legs: Flippers", "Hind legs: None", "Horns: Frill", "Horns: Lure", "Horns: None",
    "Tail: Fin", "Tail: Forked",
  ]

  tab.click(css(".strip .tile:first-child"))
  tab.click("Add to the cast")
  tab.click("Close")
  recruit = keepers(tab)[49]
  expect saved_session(tab).plan.cast.members[4].name == recruit.name
  for _ in 0..10 {
    expect likeness(saved_offer(tab).stamp, recruit.stamp) < 45
    play(tab, "k")
  }
}
