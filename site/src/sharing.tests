// Tabs share one saved session, and none may replace another's work unasked.
import test_tabs { BrowserTab, css, open_tab, role }
import ./helpers { offered, play }

with test_tabs

const use_this = "Use this tab's session"
const use_other = "Use the other tab's"

const five_keepers = "Braezzling Brezra Jaelka Koduk Girnyx / Dire wolf, Dragon, Mammoth, Mantis"
const three_keepers = "Braezzling Brezra Jaelka / Dire wolf, Mammoth"

type Warning = unsaved | contested

fn warning_in(tab: BrowserTab) -> Warning? {
  if tab.count(role(:alert)) == 0 { return none }
  is_contested = tab.has_text(role(:alert), "Another tab has changed the session")
  expect tab.is_visible(use_this) == is_contested and tab.is_visible(use_other) == is_contested
  expect tab.has_text(role(:alert), "couldn't be saved") != is_contested
  if is_contested { :contested } else { :unsaved }
}

fn keepers_and_cast(tab: BrowserTab) -> Text {
  tab.click(role(:tab, "Cast"))
  cast = tab.texts(css(".members h3"))
  tab.click(role(:tab, "Breed"))
  keepers = tab.texts(css(".strip .tile")).reversed().map(title => title.cut(' ').1 else title)
  "{keepers.join(" ")} / {cast.join(", ")}"
}

// Only the first of the first tab's five keepers is saved, but there's room again.
fn tabs_after_failed_saves() -> (BrowserTab, BrowserTab) {
  (first, second) = (open_tab("/"), open_tab("/"))
  play(first, "k")
  first.set_storage_full(true)
  play(first, "kkkk")
  first.set_storage_full(false)
  expect warning_in(first) == :unsaved
  (first, second)
}

fn tabs_at_odds() -> (BrowserTab, BrowserTab) {
  (first, second) = tabs_after_failed_saves()
  second.click(role(:tab, "Cast"))
  second.click("Remove Dragon")
  second.click("Remove Mantis")
  second.click(role(:tab, "Breed"))
  play(second, "kk")
  play(first, "d")
  (first, second)
}

test "a tab with unsaved changes leaves another's work alone, and can take it up" {
  set_time_limit(120s)
  (first, second) = tabs_at_odds()
  expect keepers_and_cast(second) == three_keepers and warning_in(second) is none
  expect keepers_and_cast(first) == five_keepers and warning_in(first) == :contested
  second.reload()
  expect keepers_and_cast(second) == three_keepers

  first.click(use_other)
  expect keepers_and_cast(first) == three_keepers and warning_in(first) is none
  expect offered(first) == offered(second) and first.is_disabled("Undo")
  play(second, "k")
  expect first.texts(css("#tally b")) == ["4"]
  play(first, "k")
  expect second.texts(css("#tally b")) == ["5"] and offered(first) == offered(second)
}

test "a tab replaces another's work when it's told to" {
  set_time_limit(120s)
  (first, second) = tabs_at_odds()
  first.click(use_this)
  for tab in [first, second, first, second] {
    expect keepers_and_cast(tab) == five_keepers and offered(tab) == "Midus"
    expect warning_in(tab) is none
    tab.reload()
  }
}

test "if no other tab has saved, the next change saves everything, with no question" {
  set_time_limit(120s)
  (first, second) = tabs_after_failed_saves()
  play(first, "d")
  for tab in [first, second, first, second] {
    expect keepers_and_cast(tab) == five_keepers and offered(tab) == "Midus"
    expect warning_in(tab) is none
    tab.reload()
  }
}
