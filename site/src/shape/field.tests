test "the ink's bounds are those of its samples' corners" (places: List<u8>) {
  var field = Field.blank(7, 6), corners = List<Point>()
  for place in places.map(number => Int(number) % 42) {
    field.depths[place] = 1
    (x, y) = (place % 7, place / 7)
    corners.extend([Point { x, y }, Point { x: x + 1, y: y + 1 }])
  }

  expect field.ink_bounds() == Bounds.of_points(corners)
}
