// Inks this many samples of a square of 20 by 20, beginning with two opposite corners. There's a
// margin of a different width on each side.
fn misreading_with(inked: Int) -> Misreading? {
  var field = Field.blank(24, 26)
  for place in 399..399 + inked {
    field.depths[(2 + place % 400 / 20) * 24 + 1 + place % 20] = 1
  }

  misreading_of(field)
}

test misreading_with {
  0   => none
  1   => :rectangle
  2   => :broken_outline
  49  => :broken_outline
  50  => none  // This is exactly an eighth.
  379 => none
  380 => :rectangle  // This is exactly 95%.
  400 => :rectangle
}
