// The rows are separated by spaces, and each digit is a level in ninths.
fn contrast_of(rows: Str) -> Contrast {
  width = rows.cut(' ').0.size
  levels = rows.replace(" ", "").bytes.map(digit => u8(Int(digit - '0') * 255 / 9))
  Contrast { width, height: levels.size / width, levels, is_opacity: false }
}

fn marks_of(field: Field) -> Text {
  field.depths.map(depth => if depth > 0 { "#" } else { "." }).join("")
}

fn ink_in(row: Str) -> Text { marks_of(contrast_of(row).silhouette()) }

test ink_in {
  "0049995000"     => "...####..."  // An edge is ink from half of its strength.
  "0249999420"     => "...####..."
  "0133332000"     => "..#####..."
  "0999333330"     => ".########."  // A pale part stays, right up to the strong ink.
  "099939990"      => ".#######."   // So does a pale detail inside.
  "0999000300"     => ".###...#.."  // And a pale line.
  "03999333399930" => "..##########.."
}

test "a spot where a fine line is weak doesn't stop it from being filled" {
  side = "00" + "9" + "0".repeat(8) + "9" + "00"
  blank = "0".repeat(14)
  rows = [blank, "00999939999900"] + List.filled(8, side) + ["00999999999900", blank]
  contrast = contrast_of(rows.join(" "))
  ink = contrast.silhouette()
  expect not ink.is_ink(6, 1)
  expect contrast.filled_in(ink)?.inked_count() == 100
}
