import codec
import test_tabs { becomes_true, css, open_tab, role }
import ../helpers { offered, play }

with test_tabs

test "a picture of a creature rules that creature out, even at the loosest limit" {
  tab = open_tab("/")
  name = play(tab, "k")[0]
  tab.click(css(".strip .tile"))
  tab.click("Save")
  tab.click("Picture to paint over (PNG)")
  expect becomes_true(10s, () => tab.downloads().size == 1)
  tab.add_file("Final boss.png", "image/png", tab.downloads()[0].body)
  tab.click("Close")
  tab.click("Undo")
  tab.click(role(:tab, "Cast"))
  tab.type("Similarity limit", "90")
  expect tab.has_text(css(".members"), name)

  tab.drop_files(css(".drop-zone"), ["Final boss.png", "Final boss.png"])
  expect becomes_true(3s, () => tab.is_visible("Final boss.png is in the cast already."))
  tab.reload()
  expect offered(tab) != name and tab.is_visible("Skipped 1 shape that came too close.")
  expect tab.has_text(css(".nearest"), "limit of 90%")
  tab.click(role(:tab, "Cast"))
  expect tab.texts(css(".members h3"))[4..] == ["Final boss"]
}

test "a file that isn't a picture, or has nothing in it, is refused with a reason" {
  tab = open_tab("/")
  tab.click(role(:tab, "Cast"))
  clear_pixel = codec.from_base64("R0lGODlhAQABAIAAAAAAAP///yH5BAEAAAAALAAAAAABAAEAAAIBRAA7")
    else panic("it's base64")
  tab.add_file("blank.gif", "image/gif", clear_pixel)
  tab.add_file("notes.png", "image/png", "not a picture".bytes)
  tab.drop_files(css(".drop-zone"), ["blank.gif", "notes.png"])
  expect becomes_true(3s, () => tab.is_visible("notes.png isn't a PNG, JPEG, WebP or GIF picture."))
  expect tab.has_text(css(".toasts"), "blank.gif has no clear shape.")
  expect tab.count(css(".members li")) == 4
}
