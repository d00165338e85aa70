// Finds a picture's ink, from how far each pixel stands out from the background.
import ./field { Field }
import ./figure { Bounds, Point }

pub data Contrast { width: Size, height: Size, levels: List<u8>, is_opacity: Bool }

// A color has to differ from the background by more than this, so that JPEG noise isn't ink.
const least_contrast = 48
const half_opaque = 127

// A pixel that isn't marked is faint if its level is over this.
const least_faint = 12

// A smooth edge fades out within this many pixels.
const edge_width = 2

// A horn or a claw that's under half a pixel wide is at most this many long.
const longest_point = 16

fn Contrast.above(self, level: u8) -> Field {
  var depths = List.filled(@levels.size, -F64(level) - 0.5)
  for pixel in 0..@levels.size { depths[pixel] += F64(@levels[pixel]) }
  Field { width: @width, height: @height, depths }
}

// A pixel is marked if its level is over this, and then it surely isn't background.
fn Contrast.floor(self) -> u8 {
  if @is_opacity { half_opaque } else { least_contrast }
}

// Cuts away the space around whatever stands out, in the same place on any background. It's none if
// nothing does.
pub fn Contrast.cropped(self) -> Contrast? {
  var row_ends = List<Point>()
  for y in 0..@height {
    row = @levels[y * @width..(y + 1) * @width]
    first = row.find_where(level => level > least_contrast) else continue
    last = row.find_last_where(level => level > least_contrast) else first
    row_ends.extend([Point { x: first, y }, Point { x: last + 1, y: y + 1 }])
  }

  frame = (try Bounds.of_points(row_ends)).padded(edge_width)
  (left, right) = (max(frame.left, 0), min(frame.right, @width))
  (top, bottom) = (max(frame.top, 0), min(frame.bottom, @height))
  var levels = List<u8>()
  for y in top..bottom {
    levels.extend(@levels[y * @width + left..y * @width + right])
  }

  Contrast { ..self, width: right - left, height: bottom - top, levels }
}

// The ink is what's marked, except at its edge, where it's what the character at least half covers.
// So the edge is in the same place on any background.
pub fn Contrast.silhouette(self) -> Field {
  if @is_opacity { return @above(half_opaque) }
  half = @edge_tone() / 2
  has_pale_part = @has_pale_part(half)
  var ink = @above(half)
  for pixel, level in @levels {
    if (level > least_contrast) == (level > half) { continue }
    is_ink = if level > half {
      @any_near(pixel, 1, near => @levels[near] > least_contrast)
    } else {
      has_pale_part and not @is_fringe(pixel, half)
    }

    if is_ink != (level > half) {
      ink.depths[pixel] = if is_ink { F64(level) } else { -F64(level) }
    }
  }

  ink
}

// The commonest level that's reached just inside the edge of what's marked.
fn Contrast.edge_tone(self) -> u8 {
  var counts = [0; 256]
  for pixel, level in @levels {
    if level <= least_contrast or (pixel > 0 and @levels[pixel - 1] > least_contrast) { continue }
    peak = @levels[pixel..min(pixel + edge_width + 1, @levels.size)].max() else level
    counts[Int(peak)] += 1
  }

  var tone: u8 = 255
  for level in reverse 0..255 {
    if counts[level] > counts[Int(tone)] { tone = u8(level) }
  }

  tone
}

// A marked pixel is pale if its level is no more than half of the edge's. A character in one color
// has such pixels too, but only in strips, along its edges and its finest points.
fn Contrast.has_pale_part(self, half: u8) -> Bool {
  for pixel, level in @levels {
    if not (least_contrast < level <= half) { continue }
    is_in_strip = @any_near(pixel, 1, near => not (least_contrast < @levels[near] <= half))
    is_by_ink =
      [1, longest_point].any(reach => @any_near(pixel, reach, near => @levels[near] > half))
    if not (is_in_strip and is_by_ink) { return true }
  }

  false
}

// Whether a pale pixel is just where stronger ink fades into the background. If it's beside one
// that has no such ink near it, it belongs to a pale part of the character.
fn Contrast.is_fringe(self, pixel: Int, half: u8) -> Bool {
  @any_near(pixel, edge_width, near => @levels[near] <= least_contrast)
    and not @any_near(pixel, edge_width, near => {
      least_contrast < @levels[near] <= half
        and not @any_near(near, edge_width, far => @levels[far] > half)
    })
}

fn Contrast.any_near(self, pixel: Int, reach: Int, matches: fn(Int) -> Bool) -> Bool {
  (column, row) = (pixel % @width, pixel / @width)
  for near_row in max(row - reach, 0)..min(row + reach + 1, @height) {
    for near_column in max(column - reach, 0)..min(column + reach + 1, @width) {
      if matches(near_row * @width + near_column) { return true }
    }
  }

  false
}

// The silhouette with every area that it encloses inked too, or none if there's no such area.
pub fn Contrast.filled_in(self, ink: Field) -> Field? {
  var solid = copy ink
  inked = ink.inked_count()
  enclosed = if solid.fill_enclosed() { solid.inked_count() - inked } else { 0 }

  // In a sparse drawing, a spot where a fine line covers less than half of a pixel isn't a break.
  if not @is_opacity and 8 * inked < @levels.size {
    var marked = @above(least_contrast)
    before = marked.inked_count()
    if marked.fill_enclosed() and marked.inked_count() - before > inked + enclosed { return marked }
  }

  if enclosed > 0 { solid } else { none }
}

pub fn Contrast.faint_count(self) -> Size {
  floor = @floor()
  @levels.count(level => least_faint < level <= floor)
}

// The faint pixels that are in a shape, or are just its edge fading out.
pub fn Contrast.faint_count_near(self, shape: Field) -> Size {
  floor = @floor()
  var count = 0
  for pixel, level in @levels {
    if least_faint < level <= floor
        and @any_near(pixel, edge_width, near => shape.depths[near] > 0) {
      count += 1
    }
  }

  count
}
