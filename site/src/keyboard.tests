import test_tabs { css, open_tab, role }
import ./helpers/page { offered }
import ./helpers/samples { offer_after }

with test_tabs

test "the arrows judge, the digits lock, and Undo takes either back" {
  tab = open_tab("/")
  for key in ["right", "left", "right", "3"] { tab.press(key) }
  expect offered(tab) == offer_after("kdk").name and tab.texts(css("#tally")) == ["2 of 50 kept"]
  expect tab.texts(css(".parts [aria-pressed=true] small")) == ["Head"]
  for _ in 0..2 { tab.press("ctrl+z") }
  expect offered(tab) == offer_after("kd").name
}

test "a held key gives only one verdict" {
  tab = open_tab("/")
  tab.key_down("right")
  tab.key_repeat("right")
  tab.key_up("right")
  expect tab.texts(css("#tally")) == ["1 of 50 kept"]
}

test "no verdict is given from another screen, a dialog or the row of tabs" {
  tab = open_tab("/")
  tab.click(role(:tab, "Sheet"))
  tab.press("right")
  tab.press_in(role(:tab, "Sheet"), "left")
  tab.click("Keys")
  tab.press("right")
  tab.click("Close")
  expect offered(tab) == offer_after("").name
}

test "the arrows work straight after a click on the Breed tab" {
  tab = open_tab("/")
  tab.click(role(:tab, "Sheet"))
  tab.click(role(:tab, "Breed"))
  tab.press("right")
  expect tab.texts(css("#tally")) == ["1 of 50 kept"]
}
