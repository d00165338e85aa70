fn field_of(width: Size, inks: [Bool]) -> Field {
  Field { width, height: inks.size / width, depths: inks.map(ink => if ink { 1.0 } else { 0.0 }) }
}

// The rows are separated by spaces.
fn filled_in(rows: Str) -> Text {
  width = rows.cut(' ').0.size
  var field = field_of(width, rows.replace(" ", "").bytes.map(mark => mark == '#'))
  _ = field.fill_enclosed()
  marks = field.depths.map(depth => if depth > 0 { "#" } else { "." })
  List.filled_by(field.height, row => marks[row * width..(row + 1) * width].join("")).join(" ")
}

test filled_in {
  ".#. #.# .#."                   => ".#. ### .#."  // Ink that touches only at its corners is closed.
  "### #.. ###"                   => "### #.. ###"  // The border doesn't close a break.
  "##### #...# #.#.# #...# #####" => "##### ##### ##### ##### #####"
  "..#.. ..#.. ..#.."             => "..#.. ..#.. ..#.."
  "##### #...# #.#.# #.### #...." => "##### #...# #.#.# #.### #...."
  "."                             => "."
}

test "a sample is filled just when it has no way out" (inks: [Bool; 42]) {
  var way_out = Set<(Int, Int)>()
  for _ in 0..42 {
    for i, is_inked in inks {
      (x, y) = (i % 7, i / 7)
      leads_out = [(x - 1, y), (x + 1, y), (x, y - 1), (x, y + 1)].any(
        next => not (0 <= next.0 < 7 and 0 <= next.1 < 6) or way_out.has(next)
      )
      if leads_out and not is_inked { way_out.add((x, y)) }
    }
  }

  expected = List.filled_by(42, i => not way_out.has((i % 7, i / 7)))
  var field = field_of(7, inks)
  expect field.fill_enclosed() == (expected[..] != inks[..])
  expect field.depths.map(depth => depth > 0) == expected
}
