fn stamp_of(side: Size, is_ink: fn(Int, Int) -> Bool) -> Stamp {
  depths = List.filled_by(side * side, i => if is_ink(i % side, i / side) { 1.0 } else { -1.0 })
  Stamp.of_field(Field { width: side, height: side, depths }) else panic("the shape has ink")
}

fn is_in_boot(x: Int, y: Int) -> Bool {
  (0 <= x < 20 and 0 <= y < 80) or (0 <= x < 60 and 60 <= y < 80)
}

test "moving a shape, enlarging it or turning it round doesn't make it new" {
  boot = stamp_of(100, is_in_boot)
  expect likeness(boot, stamp_of(200, (x, y) => is_in_boot(x - 90, y - 110))) == 100
  expect likeness(boot, stamp_of(300, (x, y) => is_in_boot(x / 3, y / 3))) == 100
  turned = stamp_of(100, (x, y) => is_in_boot(99 - x, y))
  expect overlap(boot, turned) < 50 and likeness(boot, turned) == 100
}

test "a square and a bar twice as wide share a third of their ink" {
  square = stamp_of(200, (x, y) => x < 80 and y < 80)
  bar = stamp_of(200, (x, y) => x < 160 and y < 40)

  // The square becomes 22 cells by 22, and the bar 46 by 12, so they share 264 of 772.
  expect likeness(square, bar) == 34
}

expect Stamp.of_field(Field.blank(5, 5)) is none

test "likeness matches a count of cells, either way round" (first: Stamp, second: Stamp) {
  var best = 0
  for is_turned in [false, true] {
    var both = 0, either = 0
    for cell in 0..4096 {
      (x, y) = (cell % 64, cell / 64)
      (a, b) = (first.is_ink(x, y), second.is_ink(if is_turned { 63 - x } else { x }, y))
      if a and b { both += 1 }
      if a or b { either += 1 }
    }

    best = max(best, if either == 0 { 100 } else { 100 * both / either })
  }

  expect likeness(first, second) == best and likeness(second, first) == best
}
