// A lock holds the creature on offer through a change of drift, limit or cast.
import test_tabs { BrowserTab, css, open_tab, role }
import ./helpers/page { click_lock, offered, play, set_limit, stored_text }

with test_tabs

fn after(verdicts: Str) -> BrowserTab {
  tab = open_tab("/")
  play(tab, verdicts)
  tab
}

test "a lock holds the offer through a change of drift, a reload and an unlock" {
  tab = after("k")
  click_lock(tab, :head)
  tab.click("Subtle")
  expect offered(tab) == "Brezra"
  tab.reload()
  click_lock(tab, :head)
  tab.click("Wild")
  expect offered(tab) == "Brezra"
  tab.click("Keep")
  tab.click(role(:tab, "Sheet"))
  expect tab.texts(css(".contact-sheet .tile")) == ["01 Braezzling", "02 Brezra"]
}

test "a lock holds the offer through a change of limit or cast" {
  tab = after("kd")
  click_lock(tab, :head)
  for limit in [60, 45] {
    set_limit(tab, limit)
    expect offered(tab) == "Jaelka"
  }

  tab.click(role(:tab, "Cast"))
  tab.click("Remove Mammoth")
  tab.click(role(:tab, "Breed"))
  expect offered(tab) == "Jaelka"
}

test "a held offer that reaches the limit is replaced, by one that isn't held" {
  tab = after("k")
  click_lock(tab, :head)
  expect tab.texts(css(".nearest b")) == ["42%"]
  set_limit(tab, 42)
  expect offered(tab) == "Doldus"
  set_limit(tab, 45)
  expect offered(tab) == "Brezra"
}

test "an offer isn't held without a lock, or once the lock is undone" {
  tab = after("k")
  if each(false, true) {
    click_lock(tab, :head)
    tab.click("Undo")
  }

  tab.click("Subtle")
  expect offered(tab) == "Pelet"
}

test "a lock that was set before a creature came on offer doesn't hold it" {
  tab = after("")
  click_lock(tab, :head)
  tab.click("Keep")
  expect offered(tab) == "Rilka"
  tab.click("Subtle")
  expect offered(tab) == "Kaezuk"
}

test "a session that was saved before offers could be held opens with its offer not held" {
  tab = after("k")
  click_lock(tab, :head)
  saved = stored_text(tab)
  expect saved.contains(`,"is_held":true`)
  tab.store(:unsent, "session", saved.replace(`,"is_held":true`, ""))
  tab.reload()
  expect offered(tab) == "Brezra"
  tab.click("Subtle")
  expect offered(tab) == "Glergra"
}

test "a hold comes back with Redo, and is shared with another tab" {
  (first, second) = (after("k"), after(""))
  click_lock(first, :head)
  first.click("Undo")
  first.click("Redo")
  second.click("Subtle")
  expect offered(first) == "Brezra" and offered(second) == "Brezra"
}
