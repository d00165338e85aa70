import test_tabs { css, open_tab, role }
import ../helpers/page { click_lock, offered, play, start_from }
import ../helpers/samples { offer_after }

with test_tabs

test "a seed gives the same creatures in another browser, whatever came before" {
  (desk, laptop) = (open_tab("/"), open_tab("/", browser: "laptop"))
  before = play(desk, "kdkk")
  click_lock(desk, :body)
  for tab in [desk, laptop] {
    tab.click("Seed: amber fox")
    tab.type("Seed", " bog witch ")
    tab.click("Start over")
    expect tab.is_visible("Seed: bog witch")
  }

  after = play(desk, "kdkk")
  expect play(laptop, "kdkk") == after and after != before
}

test "starting over warns first, needs a seed, and can be canceled or undone" {
  tab = open_tab("/")
  play(tab, "kk")
  tab.click("Seed: amber fox")
  expect tab.is_visible("Starting over clears your 2 keepers. The cast stays.")
  tab.type("Seed", "  ")
  expect tab.is_disabled("Start over")
  tab.click("Cancel")
  tab.click("Seed: amber fox")
  tab.click("Random")
  tab.click("Start over")
  expect not tab.is_visible("Seed: amber fox")
  tab.click("Undo")
  expect offered(tab) == offer_after("kk").name
}

test "a keeper that's in the cast stays ruled out after starting over, until it's removed" {
  tab = open_tab("/")
  play(tab, "k")
  tab.click(css(".strip .tile"))
  tab.click("Add to the cast")
  tab.click("Close")
  start_from(tab, "amber fox")
  expect offered(tab) == "Dravyx" and tab.has_text(css("#offer-place"), "Shape 1 ")
  expect tab.texts(css("#tally")) == ["0 of 50 kept"]
  tab.click(role(:tab, "Cast"))
  tab.click("Remove Braezzling")
  tab.click(role(:tab, "Breed"))
  expect offered(tab) == "Braezzling" and tab.has_text(css("#offer-place"), "Shape 1 ")
}
