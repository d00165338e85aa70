import test_tabs { css, open_tab, role }
import ../helpers/page { add_member, open_empty_cast }
import ../helpers/samples { offer_after }
import ../helpers/sketches { Sketch }
import ../rules/cast { Cast }
import ../rules/likeness { likeness }

test "runs of ink are drawn across words, and up to the edge" {
  var stamp = Stamp { words: [0; 128] }
  stamp.words[2] = 0x8000_0001
  stamp.words[3] = 0x8000_0003
  expect stamp_path(stamp) == "M0 1h1v1h-1ZM31 1h3v1h-3ZM63 1h1v1h-1Z"
}

test "each member is shown under the offer, facing the way that gives its likeness" with test_tabs {
  tab = open_tab("/")
  tab.click(role(:tab, "Cast"))
  offer = offer_after("").stamp
  for i, member in Cast.stock().members {
    card = ".members li:nth-child({i + 1})"
    expect tab.attribute(css("{card} .offer"), "d") == stamp_path(offer)
    drawn = tab.attribute(css("{card} .member"), "d")
    expect [member.stamp, member.stamp.mirrored()].any(facing => {
      drawn == stamp_path(facing) and overlap(offer, facing) == likeness(offer, member.stamp)
    })
  }
}

fn stamp_drawn_by(path: Str) -> Stamp {
  var stamp = Stamp { words: [0; 128] }
  for run in path.replace("h", " ").replace("v", " ").split('M') {
    [left, row, width, ..] = run.words().list().filter_map(word => word.to_int()) else continue
    for column in left..left + width {
      stamp.words[2 * row + column / 32] |= u32(1) << (column % 32)
    }
  }

  stamp
}

test "a closed circle is shown and scored as a disc, and a broken one isn't" with test_tabs {
  set_time_limit(120s)
  tab = open_empty_cast()
  add_member(tab, "Circle", Sketch.of_arc(360).png(:line_on_white))
  add_member(tab, "Broken", Sketch.of_arc(270).png(:line_on_white))
  path = tab.attribute(css(".members li:first-child .member"), "d") else panic("it's drawn")
  disc = stamp_drawn_by(path)

  // A disc of 520 cells has a radius of 12.87.
  for cell in 0..4096 {
    distance = (F64(cell % 64) - 31.5).hypot(F64(cell / 64) - 31.5)
    if (distance - 12.87).abs() > 0.1 {
      expect disc.is_ink(cell % 64, cell / 64) == (distance < 12.87)
    }
  }

  // All of the broken circle's ink falls off the grid.
  percent = likeness(offer_after("").stamp, disc)
  expect tab.attribute(css(".members li:last-child .member"), "d") == ""
  expect tab.texts(css(".members small"))
    == ["Braezzling is {percent}% alike", "Braezzling is 0% alike"]
  tab.click(role(:tab, "Breed"))
  expect tab.attribute(css(".nearest .member"), "d") == path
  expect tab.texts(css(".nearest b, .nearest p"))
    == ["{percent}%", "like Circle, under your limit of 45%"]
}
