// A picture that may have been misread has a warning on its card.
import json
import test_tabs { BrowserTab, becomes_true, css, open_tab, role }
import ../helpers/page { add_member, drop_picture, open_empty_cast, saved_session }
import ../helpers/png { black, clear, white }
import ../helpers/portraits { Portrait }
import ../helpers/samples { offer_after }
import ../helpers/sketches { Paint, Sketch }

with test_tabs

const of_a_break = "This outline may have a break, so it may rule out almost nothing."

const of_a_rectangle =
  "This was read as a rectangle. Remove any paper or frame around the character."

const of_faintness =
  "This character may be too faint to read whole. It needs a contrasting background."

fn warnings(tab: BrowserTab) -> List<Text> {
  tab.click(role(:tab, "Cast"))
  tab.texts(css(".members .warning"))
}

fn broken_braezzling() -> Sketch {
  Sketch.of_creature(offer_after("")).with_patch(:whited_out, 337, 360, 10, 50)
}

test "an outline with a break has a warning for as long as it's in the cast" {
  set_time_limit(120s)
  tab = open_empty_cast()
  add_member(tab, "Broken", broken_braezzling().png(:line_on_white))
  expect warnings(tab) == [of_a_break]
  tab.reload()
  expect warnings(tab) == [of_a_break]
  expect tab.texts(css(".members small")) == ["Braezzling is 2% alike"]

  add_member(tab, "Closed", Sketch.of_creature(offer_after("")).png(:line_on_white))
  expect tab.texts(css(".members li:first-child .warning")) == [of_a_break]
  tab.click("Remove Broken")
  expect warnings(tab) == []
  expect saved_session(tab).outcome.offer is some(offer) and offer.name != "Braezzling"
}

test "paper or a frame around a character has a warning, and no stock monster has one" {
  set_time_limit(120s)
  braezzling = Sketch.of_creature(offer_after(""), margin: 50)
  sketch = each(braezzling.with_band(:cut_away, 0, 30), braezzling.with_band(:inked, 20, 3))
  tab = open_tab("/")
  add_member(tab, "Hero", sketch.png(:solid_black))
  expect warnings(tab) == [of_a_rectangle]
  expect tab.texts(css(".members li:last-child .warning")) == [of_a_rectangle]
}

// An L whose arms are 400 pixels long.
test "a shape is questioned only if it covers very little of its rectangle, or nearly all" {
  set_time_limit(120s)
  (thickness, expected) =
    each((20, some(of_a_break)), (40, none), (280, none), (320, some(of_a_rectangle)))
  sketch = Sketch { side: 500, strokes: [] }
    .with_patch(:inked, 50, 50, 400, 400)
    .with_patch(:whited_out, 50 + thickness, 50, 400 - thickness, 400 - thickness)
  tab = open_tab("/")
  add_member(tab, "Corner", sketch.png(:solid_black))
  expect warnings(tab).first() == expected
}

test "a character that's close in tone to its background has a warning, also after a reload" {
  set_time_limit(120s)
  (ink, paper, eye) =
    each((0xd3d3d3ff, white, black), (black, 0x303030ff, 0xff0000ff), (0x00000073, clear, black))
  braezzling = Portrait.of(offer_after(""), 700, 1000, 800).with_eye(14)
  tab = open_tab("/")
  add_member(tab, "Hero", braezzling.png(u32(ink), u32(paper), eye: u32(eye)))
  expect warnings(tab) == [of_faintness]
  tab.reload()
  expect warnings(tab) == [of_faintness]
}

test "in any tone that can be told from its background, a character is read whole or has a warning" {
  set_time_limit(300s)
  (level, is_on_paper) = (u32(each(13, 30, 48, 49, 90, 127, 128, 200)), each(true, false))
  (ink, paper) = if is_on_paper { (white - level * 0x01010100, white) } else { (level, clear) }
  creature = offer_after("k".repeat(Int(level) % 5))
  tab = open_empty_cast()
  add_member(tab, "Hero", Portrait.of(creature, 400, 420, 420).with_eye(8).png(ink, paper))
  is_read_whole = not saved_session(tab).plan.cast.with_limit(70).is_under_limit(creature.stamp)
  expect warnings(tab) == if is_read_whole { List<Text>() } else { [of_faintness] }
}

test "faint characters with the same eye each get a warning, and neither can be added twice" {
  set_time_limit(120s)
  tab = open_empty_cast()
  for (name, verdicts) in [("Hero", ""), ("Rival", "k")] {
    png = Portrait.of(offer_after(verdicts), 400, 420, 420).with_eye(8).png(0xd3d3d3ff, white)
    add_member(tab, name, png)
    drop_picture(tab, name, png)
    expect becomes_true(3s, () => tab.is_visible("{name}.png is in the cast already."))
  }

  members = saved_session(tab).plan.cast.members
  expect members[0].stamp == members[1].stamp and warnings(tab) == [of_faintness, of_faintness]
}

type Flaw = sound | cut | on_paper | framed

test "a picture either rules out its character or has a warning, whatever its flaw and size" {
  set_time_limit(300s)
  flaw = Flaw.all[each(0..Flaw.all.size)]
  (paint, side) = (each(Paint.line_on_white, Paint.solid_black), each(300, 700, 1500))
  creature = offer_after("k".repeat(Int(flaw) + side / 300))
  drawn = Sketch.of_creature(creature, side: side, margin: 50)
  sketch = match flaw {
    :sound => drawn
    :cut => drawn.with_patch(:whited_out, side / 2, 0, 4, side)
    :on_paper => drawn.with_band(:cut_away, 0, 30)
    :framed => drawn.with_band(:inked, 20, 2)
  }

  tab = open_empty_cast()
  add_member(tab, "Hero", sketch.png(paint))
  tab.reload()
  expected = match flaw {
    :cut if paint == :line_on_white => some(of_a_break)
    :on_paper | :framed => some(of_a_rectangle)
    else => none
  }

  expect warnings(tab).first() == expected
  expect not saved_session(tab).plan.cast.is_under_limit(creature.stamp) or expected is not none
}

test "a picture in an older save has no warning until it's removed and added again" {
  set_time_limit(120s)
  png = broken_braezzling().png(:line_on_white)
  tab = open_empty_cast()
  add_member(tab, "Hero", png)
  older = json.encode(saved_session(tab)).replace(`,"misreading":"broken_outline"`, "")
  tab.store(:unsent, "session", older)
  tab.reload()
  expect warnings(tab) == [] and tab.texts(css(".members small")) == ["Braezzling is 2% alike"]
  tab.click("Remove Hero")
  add_member(tab, "Hero", png)
  expect warnings(tab) == [of_a_break]
}

test "a warning fits a phone" {
  set_time_limit(120s)
  tab = open_empty_cast()
  tab.resize(320, 640)
  add_member(tab, "Hero", broken_braezzling().with_band(:inked, 5, 2).png(:line_on_white))
  expect tab.is_visible(of_a_rectangle)
  expect not tab.overflows_horizontally(css("html"))
  expect not tab.overflows_horizontally(css(".members li"))
}

test "a new picture's card is brought into view, whether it was dropped or chosen" {
  set_time_limit(120s)
  ((width, height), is_dropped) = (each((360, 640), (1280, 720)), each(true, false))
  tab = open_tab("/")
  tab.resize(width, height)
  tab.click(role(:tab, "Cast"))
  tab.add_file("Hero.png", "image/png", broken_braezzling().png(:line_on_white))
  if is_dropped {
    tab.drop_files(css(".drop-zone"), ["Hero.png"])
  } else {
    tab.type(css("input[type=file]"), "Hero.png")
  }

  expect becomes_true(10s, () => tab.is_visible(of_a_break))
  expect becomes_true(2s, () => {
    card = tab.bounding_box(css(".members li:last-child"))
    card.y >= 0 and card.y + card.height <= F64(height)
  })
}
