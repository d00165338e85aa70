// A good picture that's added to the cast is read as its character, and rules that creature out.
import crc
import test_tabs { BrowserTab, css, open_tab, role }
import ../helpers/page {
  add_member, is_like_newest, offered, open_empty_cast, play, save_file, saved_session, set_limit,
  start_from, stored_text,
}
import ../helpers/png { black, clear, white }
import ../helpers/portraits { Portrait }
import ../helpers/samples { offer_after }
import ../helpers/sketches { Paint, Sketch }
import ../helpers/spans { closed, spans_at, whole }
import ../rules/cast { Limit, Member }
import ../rules/likeness { Stamp, overlap }
import ../rules/scan { ticks_per_pixel, working_side }
import ../shape/field { Field }
import ../shape/figure { Point, area_within }

with test_tabs

const to_braezzling = ""
const to_grogyx = "ddddd"

fn expect_ruled_out(verdicts: Str, limit: Limit, png: [u8]) {
  tab = open_tab("/")
  play(tab, verdicts)
  set_limit(tab, limit)
  name = if verdicts == to_grogyx { "Grogyx" } else { "Braezzling" }
  expect offered(tab) == name
  add_member(tab, "Hero", png)
  expect tab.texts(css(".members .warning")) == []
  tab.click(role(:tab, "Breed"))
  expect offered(tab) != name and offered(tab) != ""
}

test "a silhouette on plain paper rules out its double at a loose limit" {
  set_time_limit(120s)
  (limit, ink, paper) = each((80, black, white), (90, black, white), (90, white, black))
  grogyx = Portrait.of(offer_after(to_grogyx), 500, 1000, 1000)
  expect_ruled_out(to_grogyx, limit, grogyx.png(ink, paper))
}

test "a sprite on white rules out its double" {
  set_time_limit(120s)
  (verdicts, limit) = each((to_grogyx, 60), (to_braezzling, 75))
  sprite = Portrait.of(offer_after(verdicts), 120, 128, 128)
  expect_ruled_out(verdicts, limit, sprite.png(black, white))
}

test "a small character on an A4 page rules out its double" {
  set_time_limit(300s)
  (verdicts, limit, paper) = each(
    (to_grogyx, 70, clear),
    (to_grogyx, 90, clear),
    (to_grogyx, 90, white),
    (to_braezzling, 90, clear),
  )
  page = Portrait.of(offer_after(verdicts), 300, 3508, 2480)
  expect_ruled_out(verdicts, limit, page.png(black, paper))
}

test "a character that contrasts with white paper has no warning, however it's painted" {
  set_time_limit(120s)
  braezzling = offer_after(to_braezzling)
  sketch = Sketch.of_creature(braezzling, side: 1000, margin: 150)
  png = each(
    Portrait.of(braezzling, 700, 1000, 800).png(black, white),
    sketch.png(:white_belly),
    sketch.png(:line_on_white),
  )
  expect_ruled_out(to_braezzling, 45, png)
}

test "a line drawing or a pale painting of a creature rules that creature out" {
  set_time_limit(120s)
  (paint, is_mirrored) = each(
    (Paint.line_on_white, false),
    (Paint.line_on_clear, false),
    (Paint.line_on_white, true),
    (Paint.cream_inside, false),
    (Paint.white_belly, false),
  )
  braezzling = offer_after("")
  sketch = Sketch.of_creature(braezzling)
  tab = open_empty_cast()
  add_member(tab, "Hero", (if is_mirrored { sketch.mirrored() } else { sketch }).png(paint))
  expect tab.count(css(".members li")) == 1
  expect not tab.texts(css(".members small"))[0].starts_with("Braezzling")
  expect is_like_newest(tab, braezzling.stamp, 60)
  tab.click(role(:tab, "Breed"))
  successor = offered(tab)
  expect braezzling.name == "Braezzling" and successor != "Braezzling" and successor != ""
  tab.reload()
  expect offered(tab) == successor
}

test "a line drawing of a creature with no gaps is nearly its double" {
  set_time_limit(120s)
  tab = open_tab("/")
  play(tab, "kkkk")
  expect offered(tab) == "Girnyx"
  girnyx = offer_after("kkkk")
  add_member(tab, "Hero", Sketch.of_creature(girnyx).png(:line_on_white))
  expect is_like_newest(tab, girnyx.stamp, 85)
  tab.click(role(:tab, "Breed"))
  expect offered(tab) != "Girnyx" and offered(tab) != ""
}

test "a picture of a creature with real gaps is still nearly its double" {
  set_time_limit(120s)
  tab = open_tab("/")
  play(tab, "kk")
  tab.click(css(".strip .tile", text: "02 Brezra"))
  png = save_file(tab, "Save", :png).body
  tab.click("Close")
  add_member(tab, "Hero", png)
  expect is_like_newest(tab, offer_after("k").stamp, 85)
}

// The sizes fall on both sides of `working_side`, since scaling a picture can break a thin line.
test "any closed drawing is on its card and rules out its shape, whatever its paint and size" {
  set_time_limit(300s)
  (paint, side) = (Paint.all[each(0..Paint.all.size)], each(300, 900, 2400))
  sketch = Sketch.of_creature(offer_after("k".repeat(Int(paint) + side / 300)), side: side)
  tab = open_tab("/")
  add_member(tab, "Hero", sketch.png(paint))
  expect is_like_newest(tab, sketch.solid(), 90)
  :traced(edge) = saved_session(tab).plan.cast.members[4].look else panic("it's a picture")
  outer_edge = edge.loops.max_by(points => area_within(points)) else panic("it has a tracing")
  expect overlap(stamp_within([outer_edge]), sketch.solid()) >= 90
}

// Inks each row between alternate crossings of the loops, as the member's card does.
fn stamp_within(loops: [List<Point>]) -> Stamp {
  var field = Field.blank(working_side, working_side)
  strokes = loops.map(points => closed(points).map(point => {
    (F64(point.x) / F64(ticks_per_pixel), F64(point.y) / F64(ticks_per_pixel))
  }))

  for row in 0..working_side {
    start = row * working_side
    for (left, right) in spans_at(strokes, F64(row) + 0.5) {
      field.depths[start + whole(left)..start + whole(right)].fill(1)
    }
  }

  Stamp.of_field(field) else panic("the loops enclose some ink")
}

test "after a reload, each picture's readings are those of the tracing on its card" {
  set_time_limit(120s)
  tab = open_empty_cast()
  add_member(tab, "Hero", Sketch.of_creature(offer_after("")).png(:white_belly))
  add_member(tab, "Rival", Sketch.of_creature(offer_after("k")).png(:white_belly))
  before = saved_session(tab).plan.cast.members
  tab.reload()
  play(tab, "k")
  members = saved_session(tab).plan.cast.members
  expect members == before
  tab.click(role(:tab, "Cast"))
  for i, member in members {
    (:traced(edge), some(filled)) = (member.look, member.filled) else panic("it's a new picture")
    expect tab.attribute(
      css(".members li:nth-child({i + 1}) svg:not(.overlay).silhouette path"),
      "d",
    ) == edge.path()

    // A tracing can be an eighth of a pixel out, which costs so thin a rim up to ten points.
    expect overlap(stamp_within(edge.loops), member.stamp) >= 90
    expect overlap(stamp_within(edge.loops.filter(points => area_within(points) > 0)), filled) >= 95
    expect overlap(member.stamp, filled) < 25
  }
}

test "a spindly creature's own picture rules it out at the loosest limit" {
  set_time_limit(120s)
  tab = open_empty_cast()
  tab.type("Similarity limit", "90")
  tab.click(role(:tab, "Breed"))
  start_from(tab, "moth 19")
  expect play(tab, "k") == ["Janling"]
  tab.click(css(".strip .tile"))
  png = save_file(tab, "Save", :png).body
  tab.click("Close")
  tab.click("Undo")
  add_member(tab, "Hero", png)
  tab.click(role(:tab, "Breed"))
  expect tab.has_text(css(".nearest"), "limit of 90%")
  expect offered(tab) != "Janling" and offered(tab) != ""
}

// Its lines fall between the pixels that are read when it's scaled down.
test "a large, closed drawing in thin, straight lines joins the cast" {
  set_time_limit(120s)
  corners: List<(F64, F64)> = [(99.5, 99.5), (899.5, 99.5), (899.5, 1899.5), (99.5, 1899.5)]
  sketch = Sketch { side: 2048, strokes: [closed(corners)] }
  tab = open_empty_cast()
  add_member(tab, "Monolith", sketch.png(:line_on_white))
  expect is_like_newest(tab, sketch.solid(), 90)
}

test "a closed drawing rules out its shape, however much is drawn inside it" {
  set_time_limit(300s)
  (paint, scales) = (each(Paint.line_on_white, Paint.line_on_clear), each(4, 18, 22))
  circle = Sketch.of_arc(360)
  tab = open_tab("/")
  add_member(tab, "Pangolin", circle.with_scales(scales).png(paint))
  expect is_like_newest(tab, circle.solid(), 90)
}

// If this fails, a picture is read differently, or the text of a save has changed.
test "pictures of every kind are saved as they always have been" {
  set_time_limit(300s)
  tab = open_tab("/")
  sketch = Sketch.of_creature(offer_after(""))
  portraits = List.filled_by(5, i => {
    Portrait.of(offer_after("d".repeat(i)), 300, 340, 320).with_eye(9)
  })

  for i, png in [
    sketch.png(:white_belly),
    sketch.png(:cream_inside),
    sketch.with_patch(:whited_out, 337, 360, 10, 50).png(:line_on_white),
    Sketch.of_arc(360, side: 2000).png(:line_on_clear),
    portraits[0].png(black, clear),
    portraits[1].png(black, white, eye: 0xaaaaaaff),
    portraits[2].png(0xb4b4b4ff, white),
    portraits[3].png(0xd3d3d3ff, white),
    portraits[4].png(0x00000073, clear),
  ] {
    add_member(tab, "Hero {i}", png)
  }

  saved = stored_text(tab)
  expect crc.crc32(0, saved) == 0x3c1202fc
}

fn reading_of(tab: BrowserTab, png: [u8]) -> Member {
  add_member(tab, "Hero", png)
  member = Member { ..saved_session(tab).plan.cast.members[0], id: 0 }
  tab.click("Remove Hero")
  member
}

test "black on white gives the very same card and readings as on a transparent background" {
  set_time_limit(300s)
  (discards, size) = each((0, 120), (5, 120), (1, 90), (2, 200), (3, 500))
  portrait = Portrait.of(offer_after("d".repeat(discards)), size, size + 8, size + 8)
  tab = open_empty_cast()
  expect reading_of(tab, portrait.png(black, white)) == reading_of(tab, portrait.png(black, clear))
}

test "the space around a character changes nothing in how it's read" {
  set_time_limit(300s)
  (size, paper) = (each(90, 250, 700), each(clear, white))
  creature = offer_after("k".repeat(size / 100))
  tab = open_empty_cast()
  var readings = List<Member>()
  for (width, height) in [(size + 8, size + 8), (901, 777), (4096, size + 9), (size + 30, 2000)] {
    readings.push(reading_of(tab, Portrait.of(creature, size, width, height).png(black, paper)))
  }

  expect readings.all(reading => reading.stamp == readings[0].stamp)
  expect readings.all(reading => reading == readings[0])
}
