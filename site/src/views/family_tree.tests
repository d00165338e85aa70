import test_tabs { css, open_tab, role }
import ../helpers { drawing_of, offer_after, play }

with test_tabs

test "an empty tree says how to start it" {
  tab = open_tab("/")
  tab.click(role(:tab, "Family"))
  expect tab.is_visible("Keep a creature, and the tree starts here.")
}

test "the tree shows a branch that was bred by pulling back" {
  tab = open_tab("/")
  first = "01 {play(tab, "k")[0]}"
  tab.click("Start a new line")
  stranger = "02 {play(tab, "k")[0]}"
  tab.click(role(:tab, "Family"))
  tab.click(role(:button, first))
  tab.click("Pull the line back here")
  child = "03 {play(tab, "dk")[0]}"
  tab.click(role(:tab, "Family"))
  expect tab.texts(css(".kin text")) == [first, stranger, child]
  expect tab.texts(css(".breeding text")) == [first, child]
  expect tab.attribute(css(".descent"), "d") == "M560 160C600 160 600 240 640 240"
  expect tab.attribute(css("[aria-label='{first}'] path"), "d") == drawing_of(offer_after(""))
  tab.hover(role(:button, child))
  expect tab.texts(css(".traced text")) == [first, child]
}

test "tabbing to a keeper traces its ancestors" {
  tab = open_tab("/")
  play(tab, "kkk")
  tab.click(role(:tab, "Family"))
  tab.press_in(role(:button, "01 Braezzling"), "tab")
  expect tab.is_focused(role(:button, "02 Brezra"))
  expect tab.texts(css(".traced text")) == ["01 Braezzling", "02 Brezra"]
}
