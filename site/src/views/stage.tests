import test_tabs { css, open_tab }
import ../helpers { offer_after, offered, play }

with test_tabs

test "each verdict brings the creature that the rules give" {
  tab = open_tab("/")
  expect offered(tab) == offer_after("").name
  expect tab.texts(css("#offer-place")) == ["Shape 1 · generation 1"]
  play(tab, "kdk")
  expected = offer_after("kdk")
  expect offered(tab) == expected.name
  for part in Part.all {
    drawn = tab.attribute(css("#offer [data-part={part.name}]"), "d")
    expect drawn == path_of(figure_of(expected.genome), parts: [part])
  }
}
