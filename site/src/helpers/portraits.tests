// Paints a creature's own shape, filled in and with smooth edges.
import ../anatomy/anatomy { figure_of }
import ../rules/family { Creature }
import ../shape/outline { Outline }
import ../shape/picture { Picture }
import ./png { black, blends, png_with }
import ./spans { Stroke, closed, spans_at, whole }

// Each pixel is how much of it the creature covers, from 0 to `full`, or else is `in_eye`.
pub data Portrait { width: Size, height: Size, pixels: List<u8> }

const full = 253
const in_eye = 254
const scans_per_row = 8

// The creature's longer side is `size` pixels, and it's in the middle of the page.
pub fn Portrait.of(creature: Creature, size: Size, width: Size, height: Size) -> Portrait {
  figure = figure_of(creature.genome)
  outline = Outline.of_figure(figure)
  bounds = outline.bounds() else panic("a creature has ink")
  scale = F64(size) / F64(max(bounds.width(), bounds.height()))
  loops = outline.loops.map(points => closed(points).map(point => {
    (F64(point.x - bounds.left) * scale, F64(point.y - bounds.top) * scale)
  }))

  left = (width - size * bounds.width() / max(bounds.width(), bounds.height())) / 2
  top = (height - size * bounds.height() / max(bounds.width(), bounds.height())) / 2
  var pixels = List.filled(width * height, u8(0))
  for row in 0..min(size, height - top) {
    for column, share in coverage(loops, row, size) {
      if share > 0 {
        pixels[(top + row) * width + left + column] = u8(whole(share * F64(full)))
      }
    }
  }

  Portrait { width, height, pixels }
}

// The share of each pixel in a row that's inside the loops.
fn coverage(loops: [Stroke], row: Int, width: Size) -> List<F64> {
  var shares = List.filled(width + 1, 0.0)
  for scan in 0..scans_per_row {
    y = F64(row) + (F64(scan) + 0.5) / F64(scans_per_row)
    for (left, right) in spans_at(loops, y) {
      for column in whole(left.floor())..whole(right.ceil()) {
        covered = min(right, F64(column + 1)) - max(left, F64(column))
        shares[column] += covered / F64(scans_per_row)
      }
    }
  }

  shares
}

// Adds a round eye, at the first place from the top where it's wholly on the creature.
pub fn Portrait.with_eye(self, across: Int) -> Portrait {
  offsets = List
    .filled_by(across * across, i => (i % across, i / across))
    .filter(((x, y)) => F64(2 * x + 1 - across).hypot(F64(2 * y + 1 - across)) <= F64(across))
    .map(((x, y)) => y * @width + x)
  for corner in 0..@pixels.size {
    if not offsets.all(offset => @pixels.get(corner + offset) == u8(full)) { continue }
    var pixels = @pixels
    for offset in offsets { pixels[corner + offset] = in_eye }
    return Portrait { ..self, pixels }
  }

  panic("there's no room for an eye")
}

// Colors are 0xRRGGBBAA.
pub fn Portrait.png(self, ink: u32, paper: u32, eye: u32 = black) -> List<u8> {
  png_with(blends(paper, ink, full + 1) + [eye], @pixels, @width)
}

pub fn Portrait.picture(self, ink: u32, paper: u32, eye: u32 = black) -> Picture {
  palette = blends(paper, ink, full + 1) + [eye]
  var bytes = List<u8>()
  for pixel in @pixels { bytes.put_be32(palette[Int(pixel)]) }
  Picture { width: @width, height: @height, bytes }
}
