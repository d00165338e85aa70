import json
import random
import test_tabs { BrowserTab, css, open_tab, role }
import ./helpers { model_after, offer_after, offered, play, saved_session, start_from }
import ./rules/likeness { Stamp }

with test_tabs

test "a reload carries on with the same creature and locks" {
  tab = open_tab("/")
  play(tab, "kdk")
  tab.click(css("[data-lock=tail]"))
  tab.reload()
  expect offered(tab) == offer_after("kdk").name
  expect tab.texts(css(".parts [aria-pressed=true] small")) == ["Tail"]
}

test "a verdict that's undone leaves no trace, and can be redone" {
  tab = open_tab("/")
  expect tab.is_disabled("Undo")
  play(tab, "kd")
  tab.click("Undo")
  expect offered(tab) == offer_after("k").name
  tab.click("Redo")
  expect offered(tab) == offer_after("kd").name
  tab.click("Undo")
  tab.reload()
  play(tab, "kk")
  expect offered(tab) == offer_after("kkk").name
}

test "just the last hundred steps can be undone" {
  set_time_limit(300s)
  tab = open_tab("/")
  play(tab, "k" + "d".repeat(100))
  for _ in 0..100 {
    expect not tab.is_disabled("Undo")
    tab.click("Undo")
  }

  expect tab.is_disabled("Undo") and tab.texts(css(".strip .tile")) == ["01 Braezzling"]
  expect offered(tab) == "Brezra" and tab.has_text(css("#offer-place"), "Shape 2 ")
}

test "a keeper that's in the cast stays ruled out after starting over, until it's removed" {
  tab = open_tab("/")
  play(tab, "k")
  tab.click(css(".strip .tile"))
  tab.click("Add to the cast")
  tab.click("Close")
  start_from(tab, "amber fox")
  expect offered(tab) == "Dravyx" and tab.has_text(css("#offer-place"), "Shape 1 ")
  expect tab.texts(css("#tally")) == ["0 of 50 kept"]
  tab.click(role(:tab, "Cast"))
  tab.click("Remove Braezzling")
  tab.click(role(:tab, "Breed"))
  expect offered(tab) == "Braezzling" and tab.has_text(css("#offer-place"), "Shape 1 ")
}

test "two tabs share one session, and neither can undo the other's work" {
  (first, second) = (open_tab("/"), open_tab("/"))
  play(first, "k")
  play(second, "d")
  expect first.is_disabled("Undo")
  play(first, "k")
  expect offered(first) == offer_after("kdk").name and offered(second) == offered(first)
}

test "a damaged save is reported, and the page still works" {
  tab = open_tab("/")
  tab.store(:unsent, "session", "\{\"plan\": 3}")
  tab.reload()
  expect tab.is_visible("Your saved session couldn't be read, so this is a new one.")
  expect play(tab, "k") == [offer_after("").name]
}

test "a seed gives the same creatures in another browser, whatever came before" {
  (desk, laptop) = (open_tab("/"), open_tab("/", browser: "laptop"))
  before = play(desk, "kdkk")
  desk.click(css("[data-lock=body]"))
  for tab in [desk, laptop] {
    tab.click("Seed: amber fox")
    tab.type("Seed", " bog witch ")
    tab.click("Start over")
    expect tab.is_visible("Seed: bog witch")
  }

  after = play(desk, "kdkk")
  expect play(laptop, "kdkk") == after and after != before
}

test "starting over warns first, needs a seed, and can be canceled or undone" {
  tab = open_tab("/")
  play(tab, "kk")
  tab.click("Seed: amber fox")
  expect tab.is_visible("Starting over clears your 2 keepers. The cast stays.")
  tab.type("Seed", "  ")
  expect tab.is_disabled("Start over")
  tab.click("Cancel")
  tab.click("Seed: amber fox")
  tab.click("Random")
  tab.click("Start over")
  expect not tab.is_visible("Seed: amber fox")
  tab.click("Undo")
  expect offered(tab) == offer_after("kk").name
}

// Stands in for a save that was edited, or made by a build or a browser that sampled differently.
fn reload_with_blanked(tab: BrowserTab, stamps: [Stamp]) {
  var text = json.encode(saved_session(tab))
  for stamp in stamps {
    expect text.contains(json.encode(stamp))
    text = text.replace(json.encode(stamp), json.encode(Stamp { words: [0; 128] }))
  }

  tab.store(:unsent, "session", text)
  tab.reload()
}

test "a member whose saved stamp is wrong still rules out its double" {
  tab = open_tab("/")
  kept = play(tab, "k")
  tab.click(css(".strip .tile"))
  tab.click("Add to the cast")
  reload_with_blanked(tab, [offer_after("").stamp])
  tab.click("Seed: amber fox")
  tab.click("Start over")
  expect offered(tab) != kept[0] and offered(tab) != ""
}

test "wrong stamps on saved keepers and discards don't change what comes next" {
  tab = open_tab("/")
  play(tab, "kdkk")
  reload_with_blanked(tab, ["", "k", "kd", "kdk"].map(verdicts => offer_after(verdicts).stamp))
  play(tab, "kkk")
  expect saved_session(tab).plan == model_after("kdkkkkk").plan
}

test "the page goes on saying that it can't save, for as long as it can't" {
  tab = open_tab("/")
  tab.set_storage_full(true)
  play(tab, "k")
  if tab.is_visible("Dismiss") { tab.click("Dismiss") }
  play(tab, "kk")
  expect tab.has_text(css("body"), "couldn't be saved")
}

test "after any steps, what's shown is what's saved, or else the page says that it isn't" {
  set_time_limit(120s)
  var rng = random.new(each(0..4))
  tab = open_tab("/")
  play(tab, "k")
  var is_full = false
  for _ in 0..30 {
    if rng.below(4) == 0 { is_full = not is_full }
    tab.set_storage_full(is_full)
    before = tab.screen()
    tab.press(["right", "left", "3", "ctrl+z", "ctrl+shift+z"][rng.below(5)])
    if tab.has_text(css("body"), "couldn't be saved") {
      expect is_full or tab.screen() == before
      if tab.is_visible("Dismiss") { tab.click("Dismiss") }
      continue
    }

    stored = saved_session(tab)
    expect stored.outcome.offer?.name == offered(tab)
    expect tab.texts(css("#tally b")) == ["{stored.plan.family.keepers.size}"]
    expect tab.count(css(".parts [aria-pressed=true]")) == stored.plan.locks.size
  }
}
