import test_tabs { css, open_tab }
import ./helpers/page { offered, play }
import ./helpers/samples { offer_after }

with test_tabs

test "a verdict that's undone leaves no trace, and can be redone" {
  tab = open_tab("/")
  expect tab.is_disabled("Undo")
  play(tab, "kd")
  tab.click("Undo")
  expect offered(tab) == offer_after("k").name
  tab.click("Redo")
  expect offered(tab) == offer_after("kd").name
  tab.click("Undo")
  tab.reload()
  play(tab, "kk")
  expect offered(tab) == offer_after("kkk").name
}

test "just the last hundred steps can be undone" {
  set_time_limit(300s)
  tab = open_tab("/")
  play(tab, "k" + "d".repeat(100))
  for _ in 0..100 {
    expect not tab.is_disabled("Undo")
    tab.click("Undo")
  }

  expect tab.is_disabled("Undo") and tab.texts(css(".strip .tile")) == ["01 Braezzling"]
  expect offered(tab) == "Brezra" and tab.has_text(css("#offer-place"), "Shape 2 ")
}
