import json
import test_tabs { css, open_tab, role }
import ../helpers/page { brief_shown, edit_brief, form_shown, offered, play, saved_session }
import ../helpers/samples { offer_after }
import ../rules/brief { Brief }

with test_tabs

test "the brief has a name, a picture and a tick for every form" {
  tab = open_tab("/")
  tab.click("Brief: Usual")
  expect tab.texts(css("dialog legend")) == Part.all.map(part => "{part.label}")
  expect tab.texts(css("dialog .name")) == all_forms().map(form => form.label())
  expect tab.count(css("dialog label .swatch path")) == 77
  expect tab.count(css("dialog input:checked")) == 72
  expect not tab.is_checked("Horns: None") and tab.is_checked("Horns: Lure")
}

test "a preset replaces every tick in one step, and can be edited" {
  tab = open_tab("/")
  tab.click("Brief: Usual")
  for control in ["Neck: Swan", "Serpent"] { tab.click(control) }
  expect tab.texts(css("dialog [aria-pressed=true]")) == ["Serpent"]
  expect tab.is_checked("Neck: Swan") and not tab.is_checked("Body: Hulking")
  expect tab.is_checked("Body: Sinuous") and tab.is_disabled("Body: Sinuous")
  tab.click("Body: Lean")
  expect tab.is_visible("Your brief: Custom") and tab.count(css("dialog [aria-pressed=true]")) == 0
  expect not tab.is_disabled("Body: Sinuous")
  tab.click("Close")
  var undone = List<Text>()
  for _ in 0..3 {
    tab.click("Undo")
    undone.push(brief_shown(tab))
  }

  expect undone == ["Serpent", "Custom", "Usual"] and offered(tab) == "Braezzling"
  for _ in 0..2 { tab.click("Redo") }
  expect brief_shown(tab) == "Serpent" and form_shown(tab, :body) == "Sinuous"
}

test "a brief that's open follows another tab, and both tabs' ticks count" {
  (first, second) = (open_tab("/"), open_tab("/"))
  for tab in [first, second] { tab.click("Brief: Usual") }
  first.click("Flier")
  second.click("Back: Bat wing")
  first.click("Back: Feathers")
  for tab in [first, second] {
    expect not tab.is_checked("Back: Bat wing") and tab.is_disabled("Back: Fly wings")
    tab.click("Close")
    expect brief_shown(tab) == "Custom" and form_shown(tab, :back) == "Fly wings"
  }
}

test "a session that was saved before there were briefs opens with Usual" {
  tab = open_tab("/")
  play(tab, "kd")
  (saved, field) =
    (json.encode(saved_session(tab)), `"brief":` + json.encode(Brief.of(:usual)) + ",")
  expect saved.contains(field) and not saved.contains("special")
  edit_brief(tab, ["Swimmer"])
  tab.store(:unsent, "session", saved.replace(field, ""))
  tab.reload()
  expect brief_shown(tab) == "Usual" and offered(tab) == "Jaelka"
  play(tab, "k")
  expect offered(tab) == offer_after("kdk").name
}

test "the brief works by keyboard, and gives no verdict while it's open" {
  tab = open_tab("/")
  tab.press_in("Brief: Usual", "enter")
  expect tab.is_focused("Close")
  for key in ["right", "tab", "tab", "enter"] { tab.press(key) }
  expect tab.is_visible("Your brief: Beast")
  for key in ["tab", "tab", "tab", "tab", "space"] { tab.press(key) }
  expect tab.is_focused("Body: Barrel") and not tab.is_checked("Body: Barrel")
  tab.press("escape")
  expect tab.is_focused("Brief: Custom") and tab.texts(css("#tally")) == ["0 of 50 kept"]
}

test "the brief fits a phone, and can be closed from its far end" {
  set_time_limit(120s)
  tab = open_tab("/")
  tab.resize(320, 640)
  tab.click("Brief: Usual")
  tab.click("Tail: Plumes")
  (sheet, close) = (tab.bounding_box(role(:dialog)), tab.bounding_box("Close"))
  expect sheet.x >= 0 and sheet.x + sheet.width <= 320 and 0 <= close.y < 100
  expect not tab.overflows_horizontally(role(:dialog))
  expect not tab.overflows_horizontally(css("dialog .segmented"))
}
