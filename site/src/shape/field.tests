import ./figure { hip }
import ./strokes { reach, rod }

// At one sample to a unit, this is the area in square units.
fn area_of(sketch: Figure) -> F64 {
  F64(Field.of_figure(sketch, 10).depths.count(depth => depth > 0))
}

test "an even bone covers a rectangle and two half circles" {
  var sketch = Figure()
  rod(edit sketch, hip, 30, 100, 20, 20)
  expect area_of(sketch).is_near(100 * 40 + 1256.6, 25)
}

test "a bone whose start swallows its end covers just that circle" {
  var sketch = Figure()
  rod(edit sketch, hip, 0, 5, 30, 2)
  expect area_of(sketch).is_near(2827.4, 25)
}

test "a web fills its triangle, whichever way round its corners go" {
  var sketch = Figure()
  right = reach(edit sketch, hip, 100, 0, 0, 0)
  top = reach(edit sketch, hip, 0, 100, 0, 0)
  if each(true, false) { sketch.web([hip, right, top]) } else { sketch.web([hip, top, right]) }
  field = Field.of_figure(sketch, 10)
  expect field.is_ink(45, 60) and not field.is_ink(60, 45)
}

fn field_of(width: Size, inks: [Bool]) -> Field {
  Field { width, height: inks.size / width, depths: inks.map(ink => if ink { 1.0 } else { 0.0 }) }
}

// The rows are separated by spaces.
fn filled_in(rows: Str) -> Text {
  width = rows.cut(' ').0.size
  var field = field_of(width, rows.replace(" ", "").bytes.map(mark => mark == '#'))
  _ = field.fill_enclosed()
  marks = field.depths.map(depth => if depth > 0 { "#" } else { "." })
  List.filled_by(field.height, row => marks[row * width..(row + 1) * width].join("")).join(" ")
}

test filled_in {
  ".#. #.# .#."                   => ".#. ### .#."  // Ink that touches only at its corners is closed.
  "### #.. ###"                   => "### #.. ###"  // The border doesn't close a break.
  "##### #...# #.#.# #...# #####" => "##### ##### ##### ##### #####"
  "..#.. ..#.. ..#.."             => "..#.. ..#.. ..#.."
  "##### #...# #.#.# #.### #...." => "##### #...# #.#.# #.### #...."
  "."                             => "."
}

test "a sample is filled just when it has no way out" (inks: [Bool; 42]) {
  var way_out = Set<(Int, Int)>()
  for _ in 0..42 {
    for i, is_inked in inks {
      (x, y) = (i % 7, i / 7)
      leads_out = [(x - 1, y), (x + 1, y), (x, y - 1), (x, y + 1)].any(
        next => not (0 <= next.0 < 7 and 0 <= next.1 < 6) or way_out.has(next)
      )
      if leads_out and not is_inked { way_out.add((x, y)) }
    }
  }

  expected = List.filled_by(42, i => not way_out.has((i % 7, i / 7)))
  var field = field_of(7, inks)
  expect field.fill_enclosed() == (expected[..] != inks[..])
  expect field.depths.map(depth => depth > 0) == expected
}

test "shrinking keeps the squares that are mostly ink, and counts what's past the edge as clear" {
  field = field_of(5, "###.##...####.#".bytes.map(mark => mark == '#'))
  expect field.shrunk(3) == Field { width: 3, height: 2, depths: [1, -1, 0, 0, -1, -1] }
}

test "scaling blends the depths, and keeps the edge where it was" {
  field = Field { width: 2, height: 1, depths: [4, -4] }
  expect field.scaled(4) == Field { width: 4, height: 2, depths: [4, 2, -2, -4, 4, 2, -2, -4] }
  expect field.scaled(4).scaled(2) == Field { width: 2, height: 1, depths: [3, -3] }
}

test "the ink's bounds are those of its samples' corners" (places: List<u8>) {
  var field = Field.blank(7, 6), corners = List<Point>()
  for place in places.map(number => Int(number) % 42) {
    field.depths[place] = 1
    (x, y) = (place % 7, place / 7)
    corners.extend([Point { x, y }, Point { x: x + 1, y: y + 1 }])
  }

  expect field.ink_bounds() == Bounds.of_points(corners)
}
