import ./likeness { likeness }

// A black character on white paper, 200 pixels square, whose `gray` pixels are too faint to be ink.
fn scan_of(is_black: fn(Int, Int) -> Bool, is_gray: fn(Int, Int) -> Bool = nowhere) -> Scan? {
  var bytes = List<u8>()
  for pixel in 0..200 * 200 {
    (x, y) = (pixel % 200, pixel / 200)
    shade: u8 = if is_black(x, y) { 0 } else if is_gray(x, y) { 220 } else { 255 }
    bytes.extend([shade, shade, shade, 255])
  }

  Scan.of(Picture { width: 200, height: 200, bytes })
}

fn nowhere(x: Int, y: Int) -> Bool { false }

fn from_middle(x: Int, y: Int) -> F64 { F64(x - 100).hypot(F64(y - 100)) }
fn in_disc(x: Int, y: Int) -> Bool { from_middle(x, y) < 80 }
fn in_ring(x: Int, y: Int) -> Bool { 70 <= from_middle(x, y) < 80 }

test "a solid character has two readings that are the same, and one edge" {
  disc = scan_of(in_disc) else panic("it's clear")
  expect disc.stamp == disc.filled and disc.edge.loops.size == 1 and disc.misreading is none
}

test "a closed outline is traced as it's drawn, and its second reading is the solid shape" {
  (some(ring), some(disc)) = (scan_of(in_ring), scan_of(in_disc)) else panic("they're clear")
  expect likeness(ring.filled, disc.stamp) >= 95 and likeness(ring.stamp, disc.stamp) < 10
  expect ring.edge.loops.size == 2 and ring.misreading is none
}

test "each kind of doubtful picture gets its warning" {
  broken = scan_of((x, y) => 78 <= from_middle(x, y) < 80 and x < 170)
  expect broken?.misreading == :broken_outline
  expect scan_of((x, y) => 20 < x < 180 and 20 < y < 90)?.misreading == :rectangle
  expect scan_of((x, y) => from_middle(x, y) < 5, is_gray: in_disc)?.misreading == :faint
}

test "a picture has no clear shape if it's blank, wholly faint or all dots" {
  expect scan_of(nowhere) is none and scan_of(nowhere, is_gray: in_disc) is none
  expect scan_of((x, y) => x % 4 < 2 and y % 4 < 2) is none
}

test "a busy picture that reaches its border is still taken for a scene" {
  margin = each(0, 1)
  var mesh = Field.blank(400, 400)
  for row in margin..400 - margin {
    for column in margin..400 - margin {
      if row % 8 < 4 or column % 8 < 4 { mesh.depths[row * 400 + column] = 1000 }
    }
  }

  lines = Outline.of_field(mesh, ticks_per_pixel)
  expect lines.corner_count() > most_corners and mesh.fill_enclosed()
  expect is_clearer_filled(lines, mesh) == (margin > 0)
}
