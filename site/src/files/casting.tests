import codec
import json
import test_tabs { BrowserTab, becomes_true, css, open_tab, role }
import ../helpers/page {
  add_member, drop_picture, is_like_newest, offered, open_cast, open_empty_cast, play, save_file,
  saved_session,
}
import ../helpers/png { black, clear, png_with, white }
import ../helpers/portraits { Portrait }
import ../helpers/samples { offer_after }
import ../helpers/sketches { Sketch }

with test_tabs

test "a picture of a creature rules that creature out, even at the loosest limit" {
  set_time_limit(120s)
  tab = open_tab("/")
  name = play(tab, "k")[0]
  tab.click(css(".strip .tile"))
  png = save_file(tab, "Save", :png).body
  tab.add_file("Final boss.png", "image/png", png)
  tab.click("Close")
  tab.click("Undo")
  tab.click(role(:tab, "Cast"))
  tab.type("Similarity limit", "90")
  expect tab.has_text(css(".members"), name)

  tab.drop_files(css(".drop-zone"), ["Final boss.png", "Final boss.png"])
  expect becomes_true(3s, () => tab.is_visible("Final boss.png is in the cast already."))
  tab.reload()
  expect offered(tab) != name and tab.is_visible("Skipped 1 shape that came too close.")
  expect tab.has_text(css(".nearest"), "limit of 90%")
  tab.click(role(:tab, "Cast"))
  expect tab.texts(css(".members h3"))[4..] == ["Final boss"]
}

test "a file that isn't a picture, or has nothing in it, is refused with a reason" {
  tab = open_cast()
  clear_pixel = codec.from_base64("R0lGODlhAQABAIAAAAAAAP///yH5BAEAAAAALAAAAAABAAEAAAIBRAA7")
    else panic("it's base64")
  tab.add_file("blank.gif", "image/gif", clear_pixel)
  tab.add_file("notes.png", "image/png", "not a picture".bytes)
  tab.drop_files(css(".drop-zone"), ["blank.gif", "notes.png"])
  expect becomes_true(3s, () => tab.is_visible("notes.png isn't a PNG, JPEG, WebP or GIF picture."))
  expect tab.has_text(css(".toasts"), "blank.gif has no clear shape.")
  expect tab.count(css(".members li")) == 4
}

// A thin circle's ink falls off the grid, so only filling tells these two apart.
test "an outline that's been closed is a new picture, and neither can be added twice" {
  set_time_limit(120s)
  tab = open_empty_cast()
  for degrees in [270, 360] {
    png = Sketch.of_arc(degrees).png(:line_on_white)
    add_member(tab, "Arc {degrees}", png)
    drop_picture(tab, "Copy {degrees}", png)
    expect becomes_true(3s, () => tab.is_visible("Copy {degrees}.png is in the cast already."))
  }

  expect tab.texts(css(".members h3")) == ["Arc 270", "Arc 360"]
}

test "a picture in an older save keeps its one reading until it's removed and added again" {
  set_time_limit(120s)
  png = Sketch.of_creature(offer_after("")).png(:line_on_white)
  tab = open_empty_cast()
  add_member(tab, "Hero", png)
  var older = saved_session(tab)
  older.outcome.offer = offer_after("")
  filled = json.encode(older.plan.cast.members[0].filled)
  text = json.encode(older).replace(`,"filled":` + filled, "")
  expect not text.contains("filled") and not text.contains("misreading")
  tab.store(:unsent, "session", text)
  tab.reload()

  drop_picture(tab, "Hero", png)
  expect becomes_true(3s, () => tab.is_visible("Hero.png is in the cast already."))
  expect tab.texts(css(".members small")) == ["Braezzling is 1% alike"]
  tab.click("Remove Hero")
  add_member(tab, "Hero", png)
  expect is_like_newest(tab, offer_after("").stamp, 60)
}

test "broken outlines that all fall off the grid aren't copies of each other" {
  set_time_limit(120s)
  tab = open_empty_cast()
  for degrees in [270, 315, 359] {
    add_member(tab, "Arc {degrees}", Sketch.of_arc(degrees).png(:line_on_white))
  }

  expect tab.texts(css(".members small")) == ["Braezzling is 0% alike"; 3]
}

// The creature that those verdicts bring, 700 pixels across on a page of 1000 by 800.
fn portrait_after(verdicts: Str) -> Portrait { Portrait.of(offer_after(verdicts), 700, 1000, 800) }

fn expect_first_offer(tab: BrowserTab, name: Str) {
  tab.click(role(:tab, "Breed"))
  expect offered(tab) == name and tab.has_text(css("#offer-place"), "Shape 1 ")
}

test "files that are dropped together join in order, and one that's refused doesn't stop the rest" {
  set_time_limit(120s)
  tab = open_cast()
  tab.add_file("boss.v2.final.png", "image/png", portrait_after("").png(black, white))
  tab.add_file("blank.png", "image/png", png_with([white], List.filled(1000 * 800, u8(0)), 1000))
  tab.add_file("Grogyx.png", "image/png", portrait_after("ddddd").png(black, white))
  tab.drop_files(css(".drop-zone"), ["boss.v2.final.png", "blank.png", "Grogyx.png"])
  expect becomes_true(10s, () => tab.texts(css(".members h3"))[4..] == ["boss.v2.final", "Grogyx"])
  expect tab.count(css(".members .warning")) == 0
  expect tab.has_text(css(".toasts"), "blank.png has no clear shape.")
  expect_first_offer(tab, "Dravyx")
}

test "a picture that's too large to be read in full still rules out its creature" {
  set_time_limit(120s)
  tab = open_tab("/")
  add_member(tab, "Hero", Portrait.of(offer_after(""), 700, 5000, 1000).png(black, white))
  expect tab.count(css(".members .warning")) == 0
  expect_first_offer(tab, "Dravyx")
}

test "a field of dots is refused" {
  set_time_limit(120s)
  dots = List.filled_by(512 * 512, i => u8(if i % 8 < 4 and i / 512 % 8 < 4 { 1 } else { 0 }))
  tab = open_tab("/")
  drop_picture(tab, "dots", png_with([clear, black], dots, 512))
  expect becomes_true(10s, () => tab.has_text(css("body"), "dots.png has no clear shape."))
  expect tab.count(css(".members li")) == 4
  expect_first_offer(tab, "Braezzling")
}

test "the same picture under another name is a copy, unless it's faint" {
  set_time_limit(120s)
  faint = portrait_after("").with_eye(14).png(0xd3d3d3ff, white)
  plain = portrait_after("").png(black, white)
  tab = open_tab("/")
  for name in ["a", "b"] { add_member(tab, name, faint) }
  add_member(tab, "c", plain)
  drop_picture(tab, "d", plain)
  expect becomes_true(10s, () => tab.is_visible("d.png is in the cast already."))
  expect tab.texts(css(".members h3"))[4..] == ["a", "b", "c"]
  expect tab.count(css(".members .warning")) == 2
  for card in [5, 6] {
    expect tab.has_text(css(".members li:nth-child({card}) .warning"), "may be too faint")
  }
}

test "adding a picture is one step of Undo and Redo" {
  set_time_limit(120s)
  tab = open_tab("/")
  add_member(tab, "Hero", portrait_after("").png(black, white))
  expect_first_offer(tab, "Dravyx")
  for (button, cards, name) in [("Undo", 4, "Braezzling"), ("Redo", 5, "Dravyx")] {
    tab.click(button)
    tab.click(role(:tab, "Cast"))
    expect tab.count(css(".members li")) == cards
    expect_first_offer(tab, name)
  }
}
