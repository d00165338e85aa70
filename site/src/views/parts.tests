import test_tabs { css, open_tab }
import ../helpers/page {
  brief_shown, click_lock, edit_brief, form_shown, offered, part_picture, play,
}
import ../helpers/samples { offer_after }

with test_tabs

test "the list names each part of the creature on offer" {
  genes = offer_after("").genome
  expect open_tab("/").texts(css(".parts b"))
    == Part.all.map(part => form_name(part, genes.gene(part)))
}

test "a locked part stays through every verdict, until it's unlocked" {
  tab = open_tab("/")
  (name, head, tail) = (offered(tab), part_picture(tab, :head), part_picture(tab, :tail))
  click_lock(tab, :head)
  expect offered(tab) == name
  for verdict in ["d", "k", "k", "d"] {
    play(tab, verdict)
    expect part_picture(tab, :head) == head and part_picture(tab, :tail) != tail
    expect tab.texts(css(".parts [aria-pressed=true] small")) == ["Head"]
    expect tab.attribute(css("#offer .halo"), "d") == tab.attribute(css("[data-part=head]"), "d")
  }

  click_lock(tab, :head)
  play(tab, "d")
  expect part_picture(tab, :head) != head
}

test "locking everything runs out of shapes, and the page offers a way out" {
  tab = open_tab("/")
  for part in Part.all { click_lock(tab, part) }
  play(tab, "k")
  expect tab.has_text(css(".stuck"), "nothing is left to vary")
  expect tab.is_disabled("Keep") and tab.is_disabled("Discard")
  tab.click("Unlock every part")
  expect not tab.is_disabled("Keep") and tab.count(css(".parts [aria-pressed=true]")) == 0
}

test "a row's button unticks the form on offer, and no other" {
  part = Part.all[each(0..8)]
  tab = open_tab("/")
  form = form_shown(tab, part)
  tab.click("Untick {part.label.lower_ascii()}: {form}")
  expect brief_shown(tab) == "Custom" and form_shown(tab, part) != form
  tab.click("Brief: Custom")
  expect not tab.is_checked("{part.label}: {form}") and tab.count(css("dialog input:checked")) == 71
}

test "the keyboard can untick a part's forms down to the last, and keeps its place" {
  tab = open_tab("/")
  edit_brief(tab, ["Flier"])
  tab.focus(css("#untick-back"))
  var seen = Set.of([form_shown(tab, :back)])
  for _ in 0..2 {
    tab.press("enter")
    seen.add(form_shown(tab, :back))
  }

  last = offered(tab)
  expect seen.size == 3 and tab.is_disabled(css("#untick-back"))
  tab.press("enter")
  expect offered(tab) == last and tab.is_focused(css("#untick-back"))
}

test "a keeper's part that's outside the brief can be locked, and its rows say so" {
  tab = open_tab("/")
  play(tab, "k")
  edit_brief(tab, ["Swimmer"])
  tab.click(css(".strip .tile"))
  expect tab.count(css("dialog .untick")) == 0 and tab.count(css(".override")) == 0
  tab.click(css("dialog [data-lock=hindlimbs]"))
  expect tab.texts(css("dialog .override")) == ["The lock overrides the brief."]
  tab.click("Close")
  expect form_shown(tab, :hindlimbs) == "Talons" and form_shown(tab, :forelimbs) == "Flippers"
  expect tab.count(css(".override")) == 1 and tab.is_disabled("Untick hind legs: Talons")
}

test "the notice names the brief only if it isn't Usual" {
  tab = open_tab("/")
  for part in Part.all { click_lock(tab, part) }
  play(tab, "k")
  expect tab.count(css(".stuck")) == 1 and not tab.has_text(css(".stuck"), "brief")
  edit_brief(tab, ["Beast"])
  expect tab.is_visible("Your brief (Beast) may be the cause. Try ticking more forms.")
}
