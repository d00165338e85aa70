// A solid character is read as the same shape, whatever is behind it or around it.
import test_tabs { BrowserTab }
import ../helpers/page { add_member, open_empty_cast, saved_session }
import ../helpers/png { black, clear, white }
import ../helpers/portraits { Portrait }
import ../helpers/samples { offer_after }
import ../rules/cast { Member }
import ../shape/field { Field }
import ../shape/ink { ink_of }

type Discards = Int where 0 <= it <= 8
type Side = Int where 120 <= it <= 260

fn opaque(color: [u8; 3]) -> u32 {
  (u32(color[0]) << 24) | (u32(color[1]) << 16) | (u32(color[2]) << 8) | 0xff
}

fn differing_percent(first: Field, second: Field) -> Int {
  var differing = 0
  for i, depth in first.depths {
    if (depth > 0) != (second.depths[i] > 0) { differing += 1 }
  }

  100 * differing / first.inked_count()
}

fn reading_of(tab: BrowserTab, png: [u8]) -> Member {
  add_member(tab, "Hero", png)
  member = Member { ..saved_session(tab).plan.cast.members[0], id: 0 }
  tab.click("Remove Hero")
  member
}

test "any color on any that contrasts with it is read as on a transparent background" (
  ink: [u8; 3],
  paper: [u8; 3],
  discards: Discards,
  size: Side,
) {
  set_time_limit(120s)
  if [0, 1, 2].all(i => (Int(ink[i]) - Int(paper[i])).abs() <= 48) { return }
  portrait = Portrait.of(offer_after("d".repeat(discards)), size, size + 8, size + 8)
  on_nothing = ink_of(portrait.picture(black, clear).contrast())
  on_paper = ink_of(portrait.picture(opaque(ink), opaque(paper)).contrast())
  expect differing_percent(on_nothing, on_paper) < 5
}

test "black on white gives the very same card and readings as on a transparent background"
    with test_tabs {
  set_time_limit(300s)
  (discards, size) = each((0, 120), (5, 120), (1, 90), (2, 200), (3, 500))
  portrait = Portrait.of(offer_after("d".repeat(discards)), size, size + 8, size + 8)
  tab = open_empty_cast()
  expect reading_of(tab, portrait.png(black, white)) == reading_of(tab, portrait.png(black, clear))
}

test "a pale patch on a character doesn't fatten its edge" {
  portrait = Portrait.of(offer_after("d".repeat(each(0..4))), 300, 308, 308).with_eye(9)
  on_nothing = ink_of(portrait.picture(black, clear).contrast())
  on_paper = ink_of(portrait.picture(black, white, eye: 0xaaaaaaff).contrast())
  expect differing_percent(on_nothing, on_paper) < 2
}

test "the space around a character changes nothing in how it's read" with test_tabs {
  set_time_limit(300s)
  (size, paper) = (each(90, 250, 700), each(clear, white))
  creature = offer_after("k".repeat(size / 100))
  tab = open_empty_cast()
  var readings = List<Member>()
  for (width, height) in [(size + 8, size + 8), (901, 777), (4096, size + 9), (size + 30, 2000)] {
    readings.push(reading_of(tab, Portrait.of(creature, size, width, height).png(black, paper)))
  }

  expect readings.all(reading => reading.stamp == readings[0].stamp)
  expect readings.all(reading => reading == readings[0])
}
