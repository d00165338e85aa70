import test_tabs { css, open_tab, role }
import ../helpers/page { open_saved, play }
import ../helpers/samples { drawing_of, model_after, offer_after }

with test_tabs

test "an empty tree says how to start it" {
  tab = open_tab("/")
  tab.click(role(:tab, "Family"))
  expect tab.is_visible("Keep a creature, and the tree starts here.")
}

test "the tree shows a branch that was bred by pulling back" {
  tab = open_tab("/")
  first = "01 {play(tab, "k")[0]}"
  tab.click("Start a new line")
  stranger = "02 {play(tab, "k")[0]}"
  tab.click(role(:tab, "Family"))
  tab.click(role(:button, first))
  tab.click("Pull the line back here")
  child = "03 {play(tab, "dk")[0]}"
  tab.click(role(:tab, "Family"))
  expect tab.texts(css(".kin text")) == [first, stranger, child]
  expect tab.texts(css(".breeding text")) == [first, child]
  expect tab.attribute(css(".descent"), "d") == "M560 160C600 160 600 240 640 240"
  expect tab.attribute(css("[aria-label='{first}'] path"), "d") == drawing_of(offer_after(""))
  tab.hover(role(:button, child))
  expect tab.texts(css(".traced text")) == [first, child]
}

test "tabbing to a keeper traces its ancestors" {
  tab = open_tab("/")
  play(tab, "kkk")
  tab.click(role(:tab, "Family"))
  tab.press_in(role(:button, "01 Braezzling"), "tab")
  expect tab.is_focused(role(:button, "02 Brezra"))
  expect tab.texts(css(".traced text")) == ["01 Braezzling", "02 Brezra"]
}

test "the keyboard and the pointer trace each keeper alike, and only while they're on it" {
  tab = open_tab("/")
  play(tab, "kkkkkk")
  tab.click(role(:tab, "Family"))
  cards = tab.texts(css(".kin text")).map(title => role(:button, title))
  for i in 1..cards.size {
    tab.hover(cards[i])
    pointed = tab.texts(css(".traced text"))
    tab.hover(role(:button, "Undo"))
    tab.press_in(cards[i - 1], "tab")
    expect tab.texts(css(".traced text")) == pointed and tab.count(css(".tracing")) == 1
    tab.focus(role(:button, "Undo"))
    expect tab.count(css(".tracing")) == 0
  }

  // A keeper that's undone can't be left, so it mustn't keep the rest dimmed.
  if each(true, false) { tab.hover(cards[5]) } else { tab.press_in(cards[4], "tab") }
  tab.press("ctrl+z")
  expect tab.count(css(".kin")) == 5 and tab.count(css(".tracing")) == 0
}

test "in a tree of fifty, the keeper that's pointed at or tabbed to is named in ordinary type" {
  set_time_limit(120s)
  fifty = model_after("k".repeat(50))
  titles = fifty.plan.family.keepers.map(keeper => keeper.title())
  tab = open_saved(fifty)
  tab.resize(each(360, 1280), 720)
  tab.click(role(:tab, "Family"))
  tag = css("#name-tag")
  expect tab.count(tag) == 0
  for id in [1, 30, 49] {
    tab.hover(role(:button, titles[id]))
    expect tab.texts(tag) == [titles[id]]
    (card, name) = (tab.bounding_box(role(:button, titles[id])), tab.bounding_box(tag))
    expect name.height >= 24 and 0 <= name.y - card.y - card.height <= 10
    expect name.x <= card.x + card.width and card.x <= name.x + name.width
    tab.hover(role(:button, "Undo"))
    expect tab.count(tag) == 0
    tab.press_in(role(:button, titles[id - 1]), "tab")
    expect tab.texts(tag) == [titles[id]]
  }
}
