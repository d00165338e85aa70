// Inks this many samples of a square of 20 by 20, beginning with two opposite corners. There's a
// margin of a different width on each side.
fn misreading_with(inked: Int, missed: Size = 0) -> Misreading? {
  var field = Field.blank(24, 26)
  for place in 399..399 + inked {
    field.depths[(2 + place % 400 / 20) * 24 + 1 + place % 20] = 1
  }

  misreading_of(field, missed)
}

test misreading_with {
  0   => none
  1   => :rectangle
  2   => :broken_outline
  49  => :broken_outline
  50  => none  // This is exactly an eighth.
  379 => none
  380 => :rectangle  // This is exactly 95%.
  400 => :rectangle
}

test "a shape is faint if over half as much again was missed, whatever else is wrong with it" {
  expect misreading_with(100, missed: 50) is none and misreading_with(100, missed: 51) == :faint
  expect misreading_with(2, missed: 2) == :faint and misreading_with(400, missed: 201) == :faint
}
