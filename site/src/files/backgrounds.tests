// A solid character is read as the same shape, whatever is behind it.
import ../helpers { offer_after }
import ../shape/field { Field }
import ./portraits { Portrait }
import ./sketches { black, clear }

type Discards = Int where 0 <= it <= 8
type Side = Int where 120 <= it <= 260

fn opaque(color: [u8; 3]) -> u32 {
  (u32(color[0]) << 24) | (u32(color[1]) << 16) | (u32(color[2]) << 8) | 0xff
}

fn differing_percent(first: Field, second: Field) -> Int {
  var differing = 0
  for i, depth in first.depths {
    if (depth > 0) != (second.depths[i] > 0) { differing += 1 }
  }

  100 * differing / first.inked_count()
}

test "any color on any that contrasts with it is read as on a transparent background" (
  ink: [u8; 3],
  paper: [u8; 3],
  discards: Discards,
  size: Side,
) {
  set_time_limit(120s)
  if [0, 1, 2].all(i => (Int(ink[i]) - Int(paper[i])).abs() <= 48) { return }
  portrait = Portrait.of(offer_after("d".repeat(discards)), size, size + 8, size + 8)
  on_nothing = portrait.picture(black, clear).contrast().silhouette()
  on_paper = portrait.picture(opaque(ink), opaque(paper)).contrast().silhouette()
  expect differing_percent(on_nothing, on_paper) < 5
}
