import ../helpers/png { black, clear, white }
import ../helpers/portraits { Portrait }
import ../helpers/samples { contrast_of, offer_after }
import ./field { Field }
import ./ink { ink_of }

fn marks_of(field: Field) -> Text {
  field.depths.map(depth => if depth > 0 { "#" } else { "." }).join("")
}

fn ink_in(row: Str) -> Text { marks_of(ink_of(contrast_of(row))) }

test ink_in {
  "0049995000"     => "...####..."  // An edge is ink from half of its strength.
  "0249999420"     => "...####..."
  "0133332000"     => "..#####..."
  "0999333330"     => ".########."    // A pale part stays, right up to the strong ink.
  "099939993330"   => ".##########."  // Then so does a pale detail inside.
  "099939990"      => ".###.###."     // In one color, that's a narrow gap.
  "0999000300"     => ".###......"    // And this is the tip of a horn.
  "03999333399930" => "..##########.."
}

test "a spot where a fine line is weak doesn't stop it from being filled" {
  rows = ["9993" + "9".repeat(36)] + List.filled(38, "9" + "0".repeat(38) + "9") + ["9".repeat(40)]
  contrast = contrast_of(rows.join(" "))
  ink = ink_of(contrast)
  expect not ink.is_ink(3, 0)
  expect filled_in(contrast, ink)?.inked_count() == 1600
}

test "a pale line that's far from the strong ink stays" {
  expect ink_in("0999" + "0".repeat(17) + "30") == ".###" + ".".repeat(17) + "#."
}

type Discards = Int where 0 <= it <= 8
type Side = Int where 120 <= it <= 260

fn opaque(color: [u8; 3]) -> u32 {
  (u32(color[0]) << 24) | (u32(color[1]) << 16) | (u32(color[2]) << 8) | 0xff
}

fn differing_percent(first: Field, second: Field) -> Int {
  var differing = 0
  for i, depth in first.depths {
    if (depth > 0) != (second.depths[i] > 0) { differing += 1 }
  }

  100 * differing / first.inked_count()
}

test "any color on any that contrasts with it is read as on a transparent background" (
  ink: [u8; 3],
  paper: [u8; 3],
  discards: Discards,
  size: Side,
) {
  set_time_limit(120s)
  if [0, 1, 2].all(i => (Int(ink[i]) - Int(paper[i])).abs() <= 48) { return }
  portrait = Portrait.of(offer_after("d".repeat(discards)), size, size + 8, size + 8)
  on_nothing = ink_of(portrait.picture(black, clear).contrast())
  on_paper = ink_of(portrait.picture(opaque(ink), opaque(paper)).contrast())
  expect differing_percent(on_nothing, on_paper) < 5
}

test "a pale patch on a character doesn't fatten its edge" {
  portrait = Portrait.of(offer_after("d".repeat(each(0..4))), 300, 308, 308).with_eye(9)
  on_nothing = ink_of(portrait.picture(black, clear).contrast())
  on_paper = ink_of(portrait.picture(black, white, eye: 0xaaaaaaff).contrast())
  expect differing_percent(on_nothing, on_paper) < 2
}
