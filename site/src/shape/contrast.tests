// The rows are separated by spaces, and each digit is a level in ninths.
fn contrast_of(rows: Str) -> Contrast {
  width = rows.cut(' ').0.size
  levels = rows.replace(" ", "").bytes.map(digit => u8(Int(digit - '0') * 255 / 9))
  Contrast { width, height: levels.size / width, levels, is_opacity: false }
}

fn marks_of(field: Field) -> Text {
  field.depths.map(depth => if depth > 0 { "#" } else { "." }).join("")
}

fn ink_in(row: Str) -> Text { marks_of(contrast_of(row).silhouette()) }

test ink_in {
  "0049995000"     => "...####..."  // An edge is ink from half of its strength.
  "0249999420"     => "...####..."
  "0133332000"     => "..#####..."
  "0999333330"     => ".########."    // A pale part stays, right up to the strong ink.
  "099939993330"   => ".##########."  // Then so does a pale detail inside.
  "099939990"      => ".###.###."     // In one color, that's a narrow gap.
  "0999000300"     => ".###......"    // And this is the tip of a horn.
  "03999333399930" => "..##########.."
}

test "a spot where a fine line is weak doesn't stop it from being filled" {
  rows = ["9993" + "9".repeat(36)] + List.filled(38, "9" + "0".repeat(38) + "9") + ["9".repeat(40)]
  contrast = contrast_of(rows.join(" "))
  ink = contrast.silhouette()
  expect not ink.is_ink(3, 0)
  expect contrast.filled_in(ink)?.inked_count() == 1600
}

test "cropping leaves two pixels around what's marked, where the picture has them" {
  expect contrast_of("0000000 0000000 0000000 0100010 0000009 0000000").cropped()
    == contrast_of("000 010 009 000")
  expect contrast_of("010 000").cropped() is none
}

test "a pale line that's far from the strong ink stays" {
  expect ink_in("0999" + "0".repeat(17) + "30") == ".###" + ".".repeat(17) + "#."
}
