import ../helpers/samples { contrast_of }

fn marks_of(field: Field) -> Text {
  field.depths.map(depth => if depth > 0 { "#" } else { "." }).join("")
}

fn ink_in(row: Str) -> Text { marks_of(ink_of(contrast_of(row))) }

test ink_in {
  "0049995000"     => "...####..."  // An edge is ink from half of its strength.
  "0249999420"     => "...####..."
  "0133332000"     => "..#####..."
  "0999333330"     => ".########."    // A pale part stays, right up to the strong ink.
  "099939993330"   => ".##########."  // Then so does a pale detail inside.
  "099939990"      => ".###.###."     // In one color, that's a narrow gap.
  "0999000300"     => ".###......"    // And this is the tip of a horn.
  "03999333399930" => "..##########.."
}

test "a spot where a fine line is weak doesn't stop it from being filled" {
  rows = ["9993" + "9".repeat(36)] + List.filled(38, "9" + "0".repeat(38) + "9") + ["9".repeat(40)]
  contrast = contrast_of(rows.join(" "))
  ink = ink_of(contrast)
  expect not ink.is_ink(3, 0)
  expect filled_in(contrast, ink)?.inked_count() == 1600
}

test "a pale line that's far from the strong ink stays" {
  expect ink_in("0999" + "0".repeat(17) + "30") == ".###" + ".".repeat(17) + "#."
}
