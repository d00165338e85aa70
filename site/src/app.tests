import test_tabs { css, open_tab, role }
import ./helpers/page { form_shown, offered, part_picture, play, save_file }

with test_tabs

test "the example in README.md runs as it's shown" {
  set_time_limit(120s)
  tab = open_tab("/")
  for (name, key) in [("Braezzling", "right"), ("Brezra", "left"), ("Jaelka", "3")] {
    expect offered(tab) == name
    if name == "Brezra" { expect tab.texts(css(".parents .tile")) == ["01 Braezzling"] }
    tab.press(key)
  }

  head = part_picture(tab, :head)
  expect form_shown(tab, :head) == "Muzzle" and form_shown(tab, :tail) == "Stub"
  tab.click("Next form: tail")
  expect form_shown(tab, :tail) == "Whip"
  tab.press("right")
  expect offered(tab) == "Govwick" and part_picture(tab, :head) == head
  expect tab.texts(css(".parents .tile")) == ["01 Braezzling", "02 Jaelka"]
  tab.press("right")
  tab.click(role(:tab, "Sheet"))
  expect tab.texts(css(".contact-sheet .tile")) == ["01 Braezzling", "02 Jaelka", "03 Govwick"]
  expect save_file(tab, "Save the sheet", :solid_svg).name == "inkbrood-sheet.svg"
}

test "every screen fits a phone" {
  tab = open_tab("/")
  tab.resize(360, 740)
  play(tab, "kkkkk")
  for screen in navigation.Screen.all {
    tab.click(role(:tab, screen.label))
    expect not tab.overflows_horizontally(css("html"))
  }
}

test "a keeper that another tab takes back closes, and its successor doesn't pop open" {
  (first, second) = (open_tab("/"), open_tab("/"))
  play(first, "k")
  second.click(css(".strip .tile"))
  expect second.count(css("dialog")) == 1
  first.click("Undo")
  play(first, "dk")
  expect second.count(css("dialog")) == 0
}

test "with the cast in the way of the locks, nothing is offered, and the page says why" {
  set_time_limit(120s)
  tab = open_tab("/")
  for digit in 1..=8 { tab.press("{digit}") }
  play(tab, "k")
  tab.click(css(".strip .tile"))
  tab.click("Add to the cast")
  tab.click("Close")
  expect tab.has_text(css(".stuck"), "All 150 shapes that were tried came too close to your cast.")
  expect tab.count(css("#offer")) == 0
}

test "the fiftieth keeper completes the sheet" {
  set_time_limit(120s)
  tab = open_tab("/")
  for _ in 0..49 { tab.press("right") }
  expect not tab.is_visible("See your sheet")
  tab.press("right")
  tab.click("See your sheet")
  expect tab.count(css(".contact-sheet .tile")) == 50 and tab.count(css(".vacancy")) == 0
}

test "clicking around at random breaks nothing" {
  set_time_limit(120s)
  tab = open_tab("/")
  play(tab, "kdkk")
  tab.run_random_steps(150)
}
