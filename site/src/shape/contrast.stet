// How far each pixel of a picture stands out from the background. That's its level, from 0 to 255,
// and by its level a pixel may be:
// - marked, if it surely isn't background;
// - faint, if it isn't marked but can still be seen, so that it may be some of the character.
import ./field { Field }
import ./figure { Bounds, Point }

// On a transparent background, a level is an opacity. Any other background is called paper, and
// there a level is a difference of color.
pub data Contrast { width: Size, height: Size, levels: List<u8>, is_opacity: Bool }

// A pixel is marked, or faint, if its level is over these. The one for paper keeps out JPEG noise.
const marked_on_paper = 48
const half_opaque = 127
const least_faint = 12

// A smooth edge fades out within this many pixels.
pub const edge_width = 2

fn Contrast.marking_level(self) -> u8 {
  if @is_opacity { half_opaque } else { marked_on_paper }
}

pub fn Contrast.is_marked(self, level: u8) -> Bool { level > @marking_level() }

fn Contrast.is_faint(self, level: u8) -> Bool { level > least_faint and not @is_marked(level) }

// The field whose ink is the marked pixels.
pub fn Contrast.marks(self) -> Field { @above(@marking_level()) }

// The field whose ink is the pixels that are over this level.
pub fn Contrast.above(self, level: u8) -> Field {
  var depths = List.filled(@levels.size, -F64(level) - 0.5)
  for pixel in 0..@levels.size { depths[pixel] += F64(@levels[pixel]) }
  Field { width: @width, height: @height, depths }
}

// Cuts away the space around whatever stands out, and is none if nothing does. This goes by paper's
// level on any background, since black has the same levels on white as on a transparent one, and
// has to be cut in the same place if it's to be read alike.
pub fn Contrast.cropped(self) -> Contrast? {
  var row_ends = List<Point>()
  for y in 0..@height {
    row = @levels[y * @width..(y + 1) * @width]
    first = row.find_where(level => level > marked_on_paper) else continue
    last = row.find_last_where(level => level > marked_on_paper) else first
    row_ends.extend([Point { x: first, y }, Point { x: last + 1, y: y + 1 }])
  }

  frame = (try Bounds.of_points(row_ends)).padded(edge_width)
  (left, right) = (max(frame.left, 0), min(frame.right, @width))
  (top, bottom) = (max(frame.top, 0), min(frame.bottom, @height))
  var levels = List<u8>()
  for y in top..bottom {
    levels.extend(@levels[y * @width + left..y * @width + right])
  }

  Contrast { ..self, width: right - left, height: bottom - top, levels }
}

pub fn Contrast.faint_count(self) -> Size { @levels.count(level => @is_faint(level)) }

// The faint pixels that are in a shape, or are just its edge fading out.
pub fn Contrast.faint_count_near(self, shape: Field) -> Size {
  var count = 0
  for pixel, level in @levels {
    if @is_faint(level) and @any_near(pixel, edge_width, near => shape.depths[near] > 0) {
      count += 1
    }
  }

  count
}

// Looks through the square that reaches this many pixels each way.
pub fn Contrast.any_near(self, pixel: Int, reach: Int, matches: fn(Int) -> Bool) -> Bool {
  (column, row) = (pixel % @width, pixel / @width)
  for near_row in max(row - reach, 0)..min(row + reach + 1, @height) {
    for near_column in max(column - reach, 0)..min(column + reach + 1, @width) {
      if matches(near_row * @width + near_column) { return true }
    }
  }

  false
}
