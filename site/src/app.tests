import test_tabs { css, open_tab, role }
import ./helpers { play }

with test_tabs

test "every screen fits a phone" {
  tab = open_tab("/")
  tab.resize(360, 740)
  play(tab, "kkkkk")
  for screen in navigation.Screen.all {
    tab.click(role(:tab, screen.label))
    expect not tab.overflows_horizontally(css("html"))
  }
}
