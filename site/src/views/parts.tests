import test_tabs { BrowserTab, css, open_tab, role }
import ../helpers/page {
  brief_shown, click_lock, edit_brief, form_shown, offered, part_picture, play, set_limit,
  stored_text,
}
import ../helpers/samples { offer_after }

with test_tabs

test "the list names each part of the creature on offer" {
  genes = offer_after("").genome
  expect open_tab("/").texts(css(".parts b"))
    == Part.all.map(part => form_name(part, genes.gene(part)))
}

test "a locked part stays through every verdict, until it's unlocked" {
  tab = open_tab("/")
  (name, head, tail) = (offered(tab), part_picture(tab, :head), part_picture(tab, :tail))
  click_lock(tab, :head)
  expect offered(tab) == name
  for verdict in ["d", "k", "k", "d"] {
    play(tab, verdict)
    expect part_picture(tab, :head) == head and part_picture(tab, :tail) != tail
    expect tab.texts(css(".parts [aria-pressed=true] small")) == ["Head"]
    expect tab.attribute(css("#offer .halo"), "d") == tab.attribute(css("[data-part=head]"), "d")
  }

  click_lock(tab, :head)
  play(tab, "d")
  expect part_picture(tab, :head) != head
}

test "locking everything runs out of shapes, and the page offers a way out" {
  tab = open_tab("/")
  for part in Part.all { click_lock(tab, part) }
  play(tab, "k")
  expect tab.has_text(css(".stuck"), "nothing is left to vary")
  expect tab.is_disabled("Keep") and tab.is_disabled("Discard")
  tab.click("Unlock every part")
  expect not tab.is_disabled("Keep") and tab.count(css(".parts [aria-pressed=true]")) == 0
}

test "a row's button unticks the form on offer, and no other" {
  part = Part.all[each(0..8)]
  tab = open_tab("/")
  form = form_shown(tab, part)
  tab.click("Untick {part.label.lower_ascii()}: {form}")
  expect brief_shown(tab) == "Custom" and form_shown(tab, part) != form
  tab.click("Brief: Custom")
  expect not tab.is_checked("{part.label}: {form}") and tab.count(css("dialog input:checked")) == 71
}

test "the keyboard can untick a part's forms down to the last, and keeps its place" {
  tab = open_tab("/")
  edit_brief(tab, ["Flier"])
  tab.focus(css("#untick-back"))
  var seen = Set.of([form_shown(tab, :back)])
  for _ in 0..2 {
    tab.press("enter")
    seen.add(form_shown(tab, :back))
  }

  last = offered(tab)
  expect seen.size == 3 and tab.is_disabled(css("#untick-back"))
  tab.press("enter")
  expect offered(tab) == last and tab.is_focused(css("#untick-back"))
}

test "a keeper's part that's outside the brief can be locked, and its rows say so" {
  tab = open_tab("/")
  play(tab, "k")
  edit_brief(tab, ["Swimmer"])
  tab.click(css(".strip .tile"))
  expect tab.count(css("dialog .untick")) == 0 and tab.count(css(".override")) == 0
  tab.click(css("dialog [data-lock=hindlimbs]"))
  expect tab.texts(css("dialog .override")) == ["The lock overrides the brief."]
  tab.click("Close")
  expect form_shown(tab, :hindlimbs) == "Talons" and form_shown(tab, :forelimbs) == "Flippers"
  expect tab.count(css(".override")) == 1 and tab.is_disabled("Untick hind legs: Talons")
}

test "the notice names the brief only if it isn't Usual" {
  tab = open_tab("/")
  for part in Part.all { click_lock(tab, part) }
  play(tab, "k")
  expect tab.count(css(".stuck")) == 1 and not tab.has_text(css(".stuck"), "brief")
  edit_brief(tab, ["Beast"])
  expect tab.is_visible("Your brief (Beast) may be the cause. Try ticking more forms.")
}

// The rest are about how a lock holds the creature on offer through a change of setting.

fn after(verdicts: Str) -> BrowserTab {
  tab = open_tab("/")
  play(tab, verdicts)
  tab
}

test "a lock holds the offer through a change of drift, a reload and an unlock" {
  tab = after("k")
  click_lock(tab, :head)
  tab.click("Subtle")
  expect offered(tab) == "Brezra"
  tab.reload()
  click_lock(tab, :head)
  tab.click("Wild")
  expect offered(tab) == "Brezra"
  tab.click("Keep")
  tab.click(role(:tab, "Sheet"))
  expect tab.texts(css(".contact-sheet .tile")) == ["01 Braezzling", "02 Brezra"]
}

test "a lock holds the offer through a change of limit or cast" {
  tab = after("kd")
  click_lock(tab, :head)
  for limit in [60, 45] {
    set_limit(tab, limit)
    expect offered(tab) == "Jaelka"
  }

  tab.click(role(:tab, "Cast"))
  tab.click("Remove Mammoth")
  tab.click(role(:tab, "Breed"))
  expect offered(tab) == "Jaelka"
}

test "a held offer that reaches the limit is replaced, by one that isn't held" {
  tab = after("k")
  click_lock(tab, :head)
  expect tab.texts(css(".nearest b")) == ["42%"]
  set_limit(tab, 42)
  expect offered(tab) == "Doldus"
  set_limit(tab, 45)
  expect offered(tab) == "Brezra"
}

test "an offer isn't held without a lock, or once the lock is undone" {
  tab = after("k")
  if each(false, true) {
    click_lock(tab, :head)
    tab.click("Undo")
  }

  tab.click("Subtle")
  expect offered(tab) == "Pelet"
}

test "a lock that was set before a creature came on offer doesn't hold it" {
  tab = after("")
  click_lock(tab, :head)
  tab.click("Keep")
  expect offered(tab) == "Rilka"
  tab.click("Subtle")
  expect offered(tab) == "Kaezuk"
}

test "a session that was saved before offers could be held opens with its offer not held" {
  tab = after("k")
  click_lock(tab, :head)
  saved = stored_text(tab)
  expect saved.contains(`,"is_held":true`)
  tab.store(:unsent, "session", saved.replace(`,"is_held":true`, ""))
  tab.reload()
  expect offered(tab) == "Brezra"
  tab.click("Subtle")
  expect offered(tab) == "Glergra"
}

test "a hold comes back with Redo, and is shared with another tab" {
  (first, second) = (after("k"), after(""))
  click_lock(first, :head)
  first.click("Undo")
  first.click("Redo")
  second.click("Subtle")
  expect offered(first) == "Brezra" and offered(second) == "Brezra"
}
