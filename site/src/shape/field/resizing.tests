test "shrinking keeps the squares that are mostly ink, and counts what's past the edge as clear" {
  depths = "###.##...####.#".bytes.map(mark => if mark == '#' { 1.0 } else { 0.0 })
  field = Field { width: 5, height: 3, depths }
  expect field.shrunk(3) == Field { width: 3, height: 2, depths: [1, -1, 0, 0, -1, -1] }
}

test "scaling blends the depths, and keeps the edge where it was" {
  field = Field { width: 2, height: 1, depths: [4, -4] }
  expect field.scaled(4) == Field { width: 4, height: 2, depths: [4, 2, -2, -4, 4, 2, -2, -4] }
  expect field.scaled(4).scaled(2) == Field { width: 2, height: 1, depths: [3, -3] }
}
