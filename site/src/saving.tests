import json
import random
import test_tabs { BrowserTab, css, open_tab, role }
import ./helpers/page { click_lock, offered, play, saved_session }
import ./helpers/samples { model_after, offer_after, save_text }
import ./rules/likeness { Stamp }

with test_tabs

test "a reload carries on with the same creature and locks" {
  tab = open_tab("/")
  play(tab, "kdk")
  click_lock(tab, :tail)
  tab.reload()
  expect offered(tab) == offer_after("kdk").name
  expect tab.texts(css(".parts [aria-pressed=true] small")) == ["Tail"]
}

test "a damaged save is reported, and the page still works" {
  tab = open_tab("/")
  tab.store(:unsent, "session", "\{\"plan\": 3}")
  tab.reload()
  expect tab.is_visible("Your saved session couldn't be read, so this is a new one.")
  expect play(tab, "k") == [offer_after("").name]
}

// Stands in for a save that was edited, or made by a build or a browser that sampled differently.
fn reload_with_blanked(tab: BrowserTab, stamps: [Stamp]) {
  var text = json.encode(saved_session(tab))
  for stamp in stamps {
    expect text.contains(json.encode(stamp))
    text = text.replace(json.encode(stamp), json.encode(Stamp { words: [0; 128] }))
  }

  tab.store(:unsent, "session", text)
  tab.reload()
}

test "a member whose saved stamp is wrong still rules out its double" {
  tab = open_tab("/")
  kept = play(tab, "k")
  tab.click(css(".strip .tile"))
  tab.click("Add to the cast")
  reload_with_blanked(tab, [offer_after("").stamp])
  tab.click("Seed: amber fox")
  tab.click("Start over")
  expect offered(tab) != kept[0] and offered(tab) != ""
}

test "wrong stamps on saved keepers and discards don't change what comes next" {
  tab = open_tab("/")
  play(tab, "kdkk")
  reload_with_blanked(tab, ["", "k", "kd", "kdk"].map(verdicts => offer_after(verdicts).stamp))
  play(tab, "kkk")
  expect saved_session(tab).plan == model_after("kdkkkkk").plan
}

test "the page goes on saying that it can't save, for as long as it can't" {
  tab = open_tab("/")
  tab.set_storage_full(true)
  play(tab, "k")
  if tab.is_visible("Dismiss") { tab.click("Dismiss") }
  play(tab, "kk")
  expect tab.has_text(css("body"), "couldn't be saved")
}

test "after any steps, what's shown is what's saved, or else the page says that it isn't" {
  set_time_limit(120s)
  var rng = random.new(each(0..4))
  tab = open_tab("/")
  play(tab, "k")
  var is_full = false
  for _ in 0..30 {
    if rng.below(4) == 0 { is_full = not is_full }
    tab.set_storage_full(is_full)
    before = tab.screen()
    tab.press(["right", "left", "3", "ctrl+z", "ctrl+shift+z"][rng.below(5)])
    if tab.has_text(css("body"), "couldn't be saved") {
      expect is_full or tab.screen() == before
      if tab.is_visible("Dismiss") { tab.click("Dismiss") }
      continue
    }

    stored = saved_session(tab)
    expect stored.outcome.offer?.name == offered(tab)
    expect tab.texts(css("#tally b")) == ["{stored.plan.family.keepers.size}"]
    expect tab.count(css(".parts [aria-pressed=true]")) == stored.plan.locks.size
  }
}

test "two tabs share one session, and neither can undo the other's work" {
  (first, second) = (open_tab("/"), open_tab("/"))
  play(first, "k")
  play(second, "d")
  expect first.is_disabled("Undo")
  play(first, "k")
  expect offered(first) == offer_after("kdk").name and offered(second) == offered(first)
}

const use_this = "Use this tab's session"
const use_other = "Use the other tab's"

const five_keepers = "Braezzling Brezra Jaelka Koduk Girnyx / Dire wolf, Dragon, Mammoth, Mantis"
const three_keepers = "Braezzling Brezra Jaelka / Dire wolf, Mammoth"

type Warning = unsaved | contested

fn warning_in(tab: BrowserTab) -> Warning? {
  if tab.count(role(:alert)) == 0 { return none }
  is_contested = tab.has_text(role(:alert), "Another tab has changed the session")
  expect tab.is_visible(use_this) == is_contested and tab.is_visible(use_other) == is_contested
  expect tab.has_text(role(:alert), "couldn't be saved") != is_contested
  if is_contested { :contested } else { :unsaved }
}

fn keepers_and_cast(tab: BrowserTab) -> Text {
  tab.click(role(:tab, "Cast"))
  cast = tab.texts(css(".members h3"))
  tab.click(role(:tab, "Breed"))
  keepers = tab.texts(css(".strip .tile")).reversed().map(title => title.cut(' ').1 else title)
  "{keepers.join(" ")} / {cast.join(", ")}"
}

// Only the first of the first tab's five keepers is saved, but there's room again.
fn tabs_after_failed_saves() -> (BrowserTab, BrowserTab) {
  (first, second) = (open_tab("/"), open_tab("/"))
  play(first, "k")
  first.set_storage_full(true)
  play(first, "kkkk")
  first.set_storage_full(false)
  expect warning_in(first) == :unsaved
  (first, second)
}

fn tabs_at_odds() -> (BrowserTab, BrowserTab) {
  (first, second) = tabs_after_failed_saves()
  second.click(role(:tab, "Cast"))
  second.click("Remove Dragon")
  second.click("Remove Mantis")
  second.click(role(:tab, "Breed"))
  play(second, "kk")
  play(first, "d")
  (first, second)
}

test "a tab with unsaved changes leaves another's work alone, and can take it up" {
  set_time_limit(120s)
  (first, second) = tabs_at_odds()
  expect keepers_and_cast(second) == three_keepers and warning_in(second) is none
  expect keepers_and_cast(first) == five_keepers and warning_in(first) == :contested
  second.reload()
  expect keepers_and_cast(second) == three_keepers

  first.click(use_other)
  expect keepers_and_cast(first) == three_keepers and warning_in(first) is none
  expect offered(first) == offered(second) and first.is_disabled("Undo")
  play(second, "k")
  expect first.texts(css("#tally b")) == ["4"]
  play(first, "k")
  expect second.texts(css("#tally b")) == ["5"] and offered(first) == offered(second)
}

test "a tab replaces another's work when it's told to" {
  set_time_limit(120s)
  (first, second) = tabs_at_odds()
  first.click(use_this)
  for tab in [first, second, first, second] {
    expect keepers_and_cast(tab) == five_keepers and offered(tab) == "Midus"
    expect warning_in(tab) is none
    tab.reload()
  }
}

test "if there's no room for the session that was chosen, the next change saves it unasked" {
  set_time_limit(120s)
  (first, second) = tabs_after_failed_saves()
  play(second, "k")
  first.set_storage_full(true)
  first.click(use_this)
  expect keepers_and_cast(first) == five_keepers and warning_in(first) == :unsaved
  expect second.texts(css("#tally b")) == ["2"]
  first.set_storage_full(false)
  play(first, "d")
  for tab in [first, second] {
    expect keepers_and_cast(tab) == five_keepers and offered(tab) == "Midus"
    expect warning_in(tab) is none
  }
}

test "if no other tab has saved, the next change saves everything, with no question" {
  set_time_limit(120s)
  (first, second) = tabs_after_failed_saves()
  play(first, "d")
  for tab in [first, second, first, second] {
    expect keepers_and_cast(tab) == five_keepers and offered(tab) == "Midus"
    expect warning_in(tab) is none
    tab.reload()
  }
}

// In this model, a session is the verdicts that made it.
data TabModel { shown: Text = "", earlier: List<Text> = [], warning: Warning? = none }
data BrowserModel { tabs: List<TabModel>, stored: Text = "", is_full: Bool = false }

fn BrowserModel.save(edit self, saver: Int) {
  session = copy @tabs[saver].shown
  if session != @stored and @is_full {
    @tabs[saver].warning = :unsaved
    return
  }

  @tabs[saver].warning = none
  if session == @stored { return }
  @stored = session
  for i in 0..@tabs.size {
    if i == saver { continue }
    if @tabs[i].warning is none {
      @tabs[i] = TabModel { shown: session }
    } else {
      @tabs[i].warning = :contested
    }
  }
}

fn counts_of(verdicts: Str) -> (Int, Int) { (verdicts.size, verdicts.bytes.count(it => it == 'k')) }

test "whatever three tabs do, none loses or replaces a session that it wasn't told to" {
  set_time_limit(300s)
  var rng = random.new(each(0..4))
  tabs = [open_tab("/"), open_tab("/"), open_tab("/")]
  play(tabs[0], "k")
  var model = BrowserModel { tabs: List.filled(3, TabModel { shown: "k" }), stored: "k" }
  model.tabs[0].earlier = [""]
  for _ in 0..40 {
    if rng.below(3) == 0 { model.is_full = not model.is_full }
    i = rng.below(tabs.size)
    (tab, is_contested) = (tabs[i], model.tabs[i].warning == :contested)
    tab.set_storage_full(model.is_full)
    match rng.below(10) {
      0 | 1 | 2 if is_contested => {
        tab.click(use_this)
        model.save(i)
      }
      3 | 4 if is_contested => {
        tab.click(use_other)
        model.tabs[i] = TabModel { shown: model.stored }
      }
      5 => {
        tab.reload()
        model.tabs[i] = TabModel { shown: model.stored }
      }
      6 => if model.tabs[i].earlier.pop() is some(before) {
        tab.click("Undo")
        model.tabs[i].shown = before
        if not is_contested { model.save(i) }
      }
      else => {
        verdict = ["k", "d"][rng.below(2)]
        play(tab, verdict)
        model.tabs[i].earlier.push(copy model.tabs[i].shown)
        model.tabs[i].shown += verdict
        if not is_contested { model.save(i) }
      }
    }

    stored = saved_session(tab).plan
    expect (stored.verdicts, stored.family.keepers.size) == counts_of(model.stored)
    for j, expected in model.tabs {
      (verdicts, kept) = counts_of(expected.shown)
      expect tabs[j].has_text(css("#offer-place"), "Shape {verdicts + 1} ")
      expect tabs[j].texts(css("#tally b")) == ["{kept}"]
      expect warning_in(tabs[j]) == expected.warning
      expect tabs[j].is_disabled("Undo") == expected.earlier.is_empty()
    }
  }
}

// A tab that's frozen misses a save, and a later version of the page may write what it can't read.
test "no change replaces a save that the tab hasn't shown, even one that it didn't hear of" {
  set_time_limit(120s)
  (has_failed, is_readable) = (each(false, true), each(true, false))
  tab = open_tab("/")
  play(tab, "kk")
  tab.set_storage_full(has_failed)
  tab.click("Undo")
  tab.set_storage_full(false)
  text = if is_readable { save_text(model_after("ddk")) } else { "?" }
  tab.store(:unsent, "session", text, is_heard: false)
  for key in ["right", "ctrl+z", "ctrl+shift+z", "3"] {
    tab.press(key)
    expect tab.stored(:unsent, "session") == text and warning_in(tab) == :contested
  }

  tab.click(use_other)
  expect tab.stored(:unsent, "session") == text and not tab.is_visible(use_other)
  expect tab.has_text(css("#offer-place"), if is_readable { "Shape 4 " } else { "Shape 1 " })
  expect tab.has_text(css("main"), "couldn't be read") != is_readable
}

test "clearing the storage to make room isn't taken for another tab's work" {
  set_time_limit(120s)
  tab = open_tab("/")
  play(tab, "k")
  tab.set_storage_full(true)
  play(tab, "k")
  tab.set_storage_full(false)
  tab.store(:unsent, "session", none)
  play(tab, "k")
  expect warning_in(tab) is none and saved_session(tab).plan.family.keepers.size == 3
}
