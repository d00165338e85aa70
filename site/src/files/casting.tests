import codec
import crc
import json
import test_tabs { BrowserTab, becomes_true, css, open_tab, role }
import ../helpers/page {
  add_member, drop_picture, offered, open_cast, open_empty_cast, play, save_file, saved_session,
  start_from, stored_text,
}
import ../helpers/png { black, clear, png_with, white }
import ../helpers/portraits { Portrait }
import ../helpers/samples { offer_after }
import ../helpers/sketches { Paint, Sketch }
import ../helpers/spans { closed, spans_at, whole }
import ../rules/cast { Limit }
import ../rules/likeness { Stamp, overlap }
import ../rules/scan { ticks_per_pixel, working_side }
import ../shape/field { Field }
import ../shape/figure { Point, area_within }

with test_tabs

// The page shows a likeness only for the creature on offer, so this asks the cast that it saved.
fn is_like_newest(tab: BrowserTab, shape: Stamp, at_least: Limit) -> Bool {
  saved = saved_session(tab).plan.cast
  var newest_alone = saved.with_limit(at_least)
  for member in saved.members[..saved.members.size - 1] { newest_alone.remove(member.id) }
  not newest_alone.is_under_limit(shape)
}

test "a picture of a creature rules that creature out, even at the loosest limit" {
  set_time_limit(120s)
  tab = open_tab("/")
  name = play(tab, "k")[0]
  tab.click(css(".strip .tile"))
  png = save_file(tab, "Save", :png).body
  tab.add_file("Final boss.png", "image/png", png)
  tab.click("Close")
  tab.click("Undo")
  tab.click(role(:tab, "Cast"))
  tab.type("Similarity limit", "90")
  expect tab.has_text(css(".members"), name)

  tab.drop_files(css(".drop-zone"), ["Final boss.png", "Final boss.png"])
  expect becomes_true(3s, () => tab.is_visible("Final boss.png is in the cast already."))
  tab.reload()
  expect offered(tab) != name and tab.is_visible("Skipped 1 shape that came too close.")
  expect tab.has_text(css(".nearest"), "limit of 90%")
  tab.click(role(:tab, "Cast"))
  expect tab.texts(css(".members h3"))[4..] == ["Final boss"]
}

test "a file that isn't a picture, or has nothing in it, is refused with a reason" {
  tab = open_cast()
  clear_pixel = codec.from_base64("R0lGODlhAQABAIAAAAAAAP///yH5BAEAAAAALAAAAAABAAEAAAIBRAA7")
    else panic("it's base64")
  tab.add_file("blank.gif", "image/gif", clear_pixel)
  tab.add_file("notes.png", "image/png", "not a picture".bytes)
  tab.drop_files(css(".drop-zone"), ["blank.gif", "notes.png"])
  expect becomes_true(3s, () => tab.is_visible("notes.png isn't a PNG, JPEG, WebP or GIF picture."))
  expect tab.has_text(css(".toasts"), "blank.gif has no clear shape.")
  expect tab.count(css(".members li")) == 4
}

test "a line drawing or a pale painting of a creature rules that creature out" {
  set_time_limit(120s)
  (paint, is_mirrored) = each(
    (Paint.line_on_white, false),
    (Paint.line_on_clear, false),
    (Paint.line_on_white, true),
    (Paint.cream_inside, false),
    (Paint.white_belly, false),
  )
  braezzling = offer_after("")
  sketch = Sketch.of_creature(braezzling)
  tab = open_empty_cast()
  add_member(tab, "Hero", (if is_mirrored { sketch.mirrored() } else { sketch }).png(paint))
  expect tab.count(css(".members li")) == 1
  expect not tab.texts(css(".members small"))[0].starts_with("Braezzling")
  expect is_like_newest(tab, braezzling.stamp, 60)
  tab.click(role(:tab, "Breed"))
  successor = offered(tab)
  expect braezzling.name == "Braezzling" and successor != "Braezzling" and successor != ""
  tab.reload()
  expect offered(tab) == successor
}

test "a line drawing of a creature with no gaps is nearly its double" {
  set_time_limit(120s)
  tab = open_tab("/")
  play(tab, "kkkk")
  expect offered(tab) == "Girnyx"
  girnyx = offer_after("kkkk")
  add_member(tab, "Hero", Sketch.of_creature(girnyx).png(:line_on_white))
  expect is_like_newest(tab, girnyx.stamp, 85)
  tab.click(role(:tab, "Breed"))
  expect offered(tab) != "Girnyx" and offered(tab) != ""
}

test "a picture of a creature with real gaps is still nearly its double" {
  set_time_limit(120s)
  tab = open_tab("/")
  play(tab, "kk")
  tab.click(css(".strip .tile", text: "02 Brezra"))
  png = save_file(tab, "Save", :png).body
  tab.click("Close")
  add_member(tab, "Hero", png)
  expect is_like_newest(tab, offer_after("k").stamp, 85)
}

// The sizes fall on both sides of `working_side`, since scaling a picture can break a thin line.
test "any closed drawing is on its card and rules out its shape, whatever its paint and size" {
  set_time_limit(300s)
  (paint, side) = (Paint.all[each(0..Paint.all.size)], each(300, 900, 2400))
  sketch = Sketch.of_creature(offer_after("k".repeat(Int(paint) + side / 300)), side: side)
  tab = open_tab("/")
  add_member(tab, "Hero", sketch.png(paint))
  expect is_like_newest(tab, sketch.solid(), 90)
  :traced(edge) = saved_session(tab).plan.cast.members[4].look else panic("it's a picture")
  outer_edge = edge.loops.max_by(points => area_within(points)) else panic("it has a tracing")
  expect overlap(stamp_within([outer_edge]), sketch.solid()) >= 90
}

// A thin circle's ink falls off the grid, so only filling tells these two apart.
test "an outline that's been closed is a new picture, and neither can be added twice" {
  set_time_limit(120s)
  tab = open_empty_cast()
  for degrees in [270, 360] {
    png = Sketch.of_arc(degrees).png(:line_on_white)
    add_member(tab, "Arc {degrees}", png)
    drop_picture(tab, "Copy {degrees}", png)
    expect becomes_true(3s, () => tab.is_visible("Copy {degrees}.png is in the cast already."))
  }

  expect tab.texts(css(".members h3")) == ["Arc 270", "Arc 360"]
}

test "a picture in an older save keeps its one reading until it's removed and added again" {
  set_time_limit(120s)
  png = Sketch.of_creature(offer_after("")).png(:line_on_white)
  tab = open_empty_cast()
  add_member(tab, "Hero", png)
  var older = saved_session(tab)
  older.outcome.offer = offer_after("")
  filled = json.encode(older.plan.cast.members[0].filled)
  text = json.encode(older).replace(`,"filled":` + filled, "")
  expect not text.contains("filled") and not text.contains("misreading")
  tab.store(:unsent, "session", text)
  tab.reload()

  drop_picture(tab, "Hero", png)
  expect becomes_true(3s, () => tab.is_visible("Hero.png is in the cast already."))
  expect tab.texts(css(".members small")) == ["Braezzling is 1% alike"]
  tab.click("Remove Hero")
  add_member(tab, "Hero", png)
  expect is_like_newest(tab, offer_after("").stamp, 60)
}

test "broken outlines that all fall off the grid aren't copies of each other" {
  set_time_limit(120s)
  tab = open_empty_cast()
  for degrees in [270, 315, 359] {
    add_member(tab, "Arc {degrees}", Sketch.of_arc(degrees).png(:line_on_white))
  }

  expect tab.texts(css(".members small")) == ["Braezzling is 0% alike"; 3]
}

// Inks each row between alternate crossings of the loops, as the member's card does.
fn stamp_within(loops: [List<Point>]) -> Stamp {
  var field = Field.blank(working_side, working_side)
  strokes = loops.map(points => closed(points).map(point => {
    (F64(point.x) / F64(ticks_per_pixel), F64(point.y) / F64(ticks_per_pixel))
  }))

  for row in 0..working_side {
    start = row * working_side
    for (left, right) in spans_at(strokes, F64(row) + 0.5) {
      field.depths[start + whole(left)..start + whole(right)].fill(1)
    }
  }

  Stamp.of_field(field) else panic("the loops enclose some ink")
}

test "after a reload, each picture's readings are those of the tracing on its card" {
  set_time_limit(120s)
  tab = open_empty_cast()
  add_member(tab, "Hero", Sketch.of_creature(offer_after("")).png(:white_belly))
  add_member(tab, "Rival", Sketch.of_creature(offer_after("k")).png(:white_belly))
  before = saved_session(tab).plan.cast.members
  tab.reload()
  play(tab, "k")
  members = saved_session(tab).plan.cast.members
  expect members == before
  tab.click(role(:tab, "Cast"))
  for i, member in members {
    (:traced(edge), some(filled)) = (member.look, member.filled) else panic("it's a new picture")
    expect tab.attribute(
      css(".members li:nth-child({i + 1}) svg:not(.overlay).silhouette path"),
      "d",
    ) == edge.path()

    // A tracing can be an eighth of a pixel out, which costs so thin a rim up to ten points.
    expect overlap(stamp_within(edge.loops), member.stamp) >= 90
    expect overlap(stamp_within(edge.loops.filter(points => area_within(points) > 0)), filled) >= 95
    expect overlap(member.stamp, filled) < 25
  }
}

test "a spindly creature's own picture rules it out at the loosest limit" {
  set_time_limit(120s)
  tab = open_empty_cast()
  tab.type("Similarity limit", "90")
  tab.click(role(:tab, "Breed"))
  start_from(tab, "moth 19")
  expect play(tab, "k") == ["Janling"]
  tab.click(css(".strip .tile"))
  png = save_file(tab, "Save", :png).body
  tab.click("Close")
  tab.click("Undo")
  add_member(tab, "Hero", png)
  tab.click(role(:tab, "Breed"))
  expect tab.has_text(css(".nearest"), "limit of 90%")
  expect offered(tab) != "Janling" and offered(tab) != ""
}

// Its lines fall between the pixels that are read when it's scaled down.
test "a large, closed drawing in thin, straight lines joins the cast" {
  set_time_limit(120s)
  corners: List<(F64, F64)> = [(99.5, 99.5), (899.5, 99.5), (899.5, 1899.5), (99.5, 1899.5)]
  sketch = Sketch { side: 2048, strokes: [closed(corners)] }
  tab = open_empty_cast()
  add_member(tab, "Monolith", sketch.png(:line_on_white))
  expect is_like_newest(tab, sketch.solid(), 90)
}

test "a closed drawing rules out its shape, however much is drawn inside it" {
  set_time_limit(300s)
  (paint, scales) = (each(Paint.line_on_white, Paint.line_on_clear), each(4, 18, 22))
  circle = Sketch.of_arc(360)
  tab = open_tab("/")
  add_member(tab, "Pangolin", circle.with_scales(scales).png(paint))
  expect is_like_newest(tab, circle.solid(), 90)
}

// The creature that those verdicts bring, 700 pixels across on a page of 1000 by 800.
fn portrait_after(verdicts: Str) -> Portrait { Portrait.of(offer_after(verdicts), 700, 1000, 800) }

fn expect_first_offer(tab: BrowserTab, name: Str) {
  tab.click(role(:tab, "Breed"))
  expect offered(tab) == name and tab.has_text(css("#offer-place"), "Shape 1 ")
}

test "files that are dropped together join in order, and one that's refused doesn't stop the rest" {
  set_time_limit(120s)
  tab = open_cast()
  tab.add_file("boss.v2.final.png", "image/png", portrait_after("").png(black, white))
  tab.add_file("blank.png", "image/png", png_with([white], List.filled(1000 * 800, u8(0)), 1000))
  tab.add_file("Grogyx.png", "image/png", portrait_after("ddddd").png(black, white))
  tab.drop_files(css(".drop-zone"), ["boss.v2.final.png", "blank.png", "Grogyx.png"])
  expect becomes_true(10s, () => tab.texts(css(".members h3"))[4..] == ["boss.v2.final", "Grogyx"])
  expect tab.count(css(".members .warning")) == 0
  expect tab.has_text(css(".toasts"), "blank.png has no clear shape.")
  expect_first_offer(tab, "Dravyx")
}

test "a picture that's too large to be read in full still rules out its creature" {
  set_time_limit(120s)
  tab = open_tab("/")
  add_member(tab, "Hero", Portrait.of(offer_after(""), 700, 5000, 1000).png(black, white))
  expect tab.count(css(".members .warning")) == 0
  expect_first_offer(tab, "Dravyx")
}

test "a field of dots is refused" {
  set_time_limit(120s)
  dots = List.filled_by(512 * 512, i => u8(if i % 8 < 4 and i / 512 % 8 < 4 { 1 } else { 0 }))
  tab = open_tab("/")
  drop_picture(tab, "dots", png_with([clear, black], dots, 512))
  expect becomes_true(10s, () => tab.has_text(css("body"), "dots.png has no clear shape."))
  expect tab.count(css(".members li")) == 4
  expect_first_offer(tab, "Braezzling")
}

test "the same picture under another name is a copy, unless it's faint" {
  set_time_limit(120s)
  faint = portrait_after("").with_eye(14).png(0xd3d3d3ff, white)
  plain = portrait_after("").png(black, white)
  tab = open_tab("/")
  for name in ["a", "b"] { add_member(tab, name, faint) }
  add_member(tab, "c", plain)
  drop_picture(tab, "d", plain)
  expect becomes_true(10s, () => tab.is_visible("d.png is in the cast already."))
  expect tab.texts(css(".members h3"))[4..] == ["a", "b", "c"]
  expect tab.count(css(".members .warning")) == 2
  for card in [5, 6] {
    expect tab.has_text(css(".members li:nth-child({card}) .warning"), "may be too faint")
  }
}

test "adding a picture is one step of Undo and Redo" {
  set_time_limit(120s)
  tab = open_tab("/")
  add_member(tab, "Hero", portrait_after("").png(black, white))
  expect_first_offer(tab, "Dravyx")
  for (button, cards, name) in [("Undo", 4, "Braezzling"), ("Redo", 5, "Dravyx")] {
    tab.click(button)
    tab.click(role(:tab, "Cast"))
    expect tab.count(css(".members li")) == cards
    expect_first_offer(tab, name)
  }
}

// If this fails, a picture is read differently, or the text of a save has changed.
test "pictures of every kind are saved as they always have been" {
  set_time_limit(300s)
  tab = open_tab("/")
  sketch = Sketch.of_creature(offer_after(""))
  portraits = List.filled_by(5, i => {
    Portrait.of(offer_after("d".repeat(i)), 300, 340, 320).with_eye(9)
  })

  for i, png in [
    sketch.png(:white_belly),
    sketch.png(:cream_inside),
    sketch.with_patch(:whited_out, 337, 360, 10, 50).png(:line_on_white),
    Sketch.of_arc(360, side: 2000).png(:line_on_clear),
    portraits[0].png(black, clear),
    portraits[1].png(black, white, eye: 0xaaaaaaff),
    portraits[2].png(0xb4b4b4ff, white),
    portraits[3].png(0xd3d3d3ff, white),
    portraits[4].png(0x00000073, clear),
  ] {
    add_member(tab, "Hero {i}", png)
  }

  saved = stored_text(tab)
  expect crc.crc32(0, saved) == 0x3c1202fc
}
