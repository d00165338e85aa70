import test_tabs { css, open_tab, role }
import ../helpers/page { click_lock, part_picture, play }
import ../helpers/samples { drawing_of, offer_after }

with test_tabs

test "the sheet shows the keepers in order, and leaves room for the rest of the fifty" {
  tab = open_tab("/")
  kept = play(tab, "kdk")
  tab.click(role(:tab, "Sheet"))
  expect tab.texts(css(".contact-sheet .tile")) == ["01 {kept[0]}", "02 {kept[1]}"]
  expect tab.attribute(css(".tile:nth-child(2) path"), "d") == drawing_of(offer_after("kd"))
  expect tab.count(css(".vacancy")) == 48
}

test "a keeper can be taken off the sheet and put back" {
  tab = open_tab("/")
  kept = play(tab, "k")
  tab.click(role(:tab, "Sheet"))
  tab.click("01 {kept[0]}")
  expect tab.is_visible("Generation 1, a founder")
  tab.click("Take off the sheet")
  expect tab.count(css(".vacancy")) == 50
  tab.click("Put back on the sheet")
  tab.click("Close")
  expect tab.texts(css(".contact-sheet .tile")) == ["01 {kept[0]}"]
}

test "pulling back makes that keeper the next creature's only parent" {
  tab = open_tab("/")
  kept = play(tab, "kkkk")
  tab.click(role(:tab, "Sheet"))
  tab.click("01 {kept[0]}")
  tab.click("Pull the line back here")
  expect tab.texts(css("#offer-place")) == ["Shape 5 · generation 2"]
  child = play(tab, "k")[0]
  tab.click(role(:tab, "Sheet"))
  tab.click("05 {child}")
  expect tab.is_visible("Generation 2, child of 01 {kept[0]}")
}

test "a part that's locked on a keeper appears on the creature on offer" {
  tab = open_tab("/")
  kept = play(tab, "kd")
  tab.click(role(:tab, "Sheet"))
  tab.click("01 {kept[0]}")
  tail = part_picture(tab, :tail)
  click_lock(tab, :tail)
  tab.click("Close")
  tab.click(role(:tab, "Breed"))
  expect part_picture(tab, :tail) == tail
}

test "a keeper joins the cast just once" {
  tab = open_tab("/")
  kept = play(tab, "k")
  tab.click(role(:tab, "Sheet"))
  tab.click("01 {kept[0]}")
  tab.click("Add to the cast")
  expect tab.is_disabled("In the cast")
  tab.click("Close")
  tab.click(role(:tab, "Cast"))
  expect tab.texts(css(".members h3"))[4..] == kept
}

test "a keeper's details show that keeper" {
  tab = open_tab("/")
  play(tab, "kdk")
  tab.click(css(".strip .tile:first-child"))
  expect tab.attribute(css(".portrait path"), "d") == drawing_of(offer_after("kd"))
}
