// Decides which of a picture's pixels are ink, and what that ink encloses.
import ./contrast { Contrast, edge_width }
import ./field { Field }

// Ink is whatever the character at least half covers, so its edge is in the same place on any
// background. Paper gives two signs of that, which can disagree: whether a pixel is marked, and
// whether it's over half of the level that the character has at its edge.
type Tone = strong | pale | weak | background

table tone_of(is_marked: Bool, is_over_half: Bool) -> Tone {
  true  | true  => :strong
  true  | false => :pale  // This is a light belly, say, or the fringe of a dark character.
  false | true  => :weak  // This is the edge of a character that barely stands out, or a speck.
  false | false => :background
}

// A picture on paper, with half of its edge's level, and the tone of each level.
type Paper { contrast: read Contrast, half: u8, tones: List<Tone> }

// A horn or a claw that's under half a pixel wide is at most this many long.
const longest_point = 16

// A line drawing's ink covers less than one in this many of its pixels, once it's cropped.
const line_drawing_sparseness = 8

pub fn ink_of(contrast: Contrast) -> Field {
  if contrast.is_opacity { return contrast.marks() }
  half = edge_level(contrast) / 2
  tones = List.filled_by(256, level => tone_of(contrast.is_marked(u8(level)), level > half))
  Paper { contrast, half, tones }.ink()
}

// The commonest level that's reached just inside the edge of what's marked.
fn edge_level(contrast: Contrast) -> u8 {
  levels = contrast.levels
  var counts = [0; 256], is_in_mark = false
  for pixel, level in levels {
    was_in_mark = is_in_mark
    is_in_mark = contrast.is_marked(level)
    if was_in_mark or not is_in_mark { continue }
    peak = levels[pixel..min(pixel + edge_width + 1, levels.size)].max() else level
    counts[Int(peak)] += 1
  }

  var commonest: u8 = 255
  for level in reverse 0..255 {
    if counts[level] > counts[Int(commonest)] { commonest = u8(level) }
  }

  commonest
}

fn Paper.tone_at(self, pixel: Int) -> Tone { @tones[Int(@contrast.levels[pixel])] }

fn Paper.is_near(self, pixel: Int, tone: Tone, within: Int) -> Bool {
  @contrast.any_near(pixel, within, near => @tone_at(near) == tone)
}

// Starts from all that's over half, then drops the weak pixels that are astray and adds pale parts.
fn Paper.ink(self) -> Field {
  has_pale_part = @has_pale_part()
  var ink = @contrast.above(@half)
  for pixel, level in @contrast.levels {
    match @tones[Int(level)] {
      :weak if not @is_near(pixel, :strong, 1) => ink.depths[pixel] = -F64(level)
      :pale if has_pale_part and not @is_fringe(pixel) => ink.depths[pixel] = F64(level)
      else => {}
    }
  }

  ink
}

// A character in one color has pale pixels too, but only in strips, along its edges and its finest
// points. Any other pale pixel shows that it has a paler color as well.
fn Paper.has_pale_part(self) -> Bool {
  for pixel, level in @contrast.levels {
    if @tones[Int(level)] == :pale and not @is_in_strip_by_ink(pixel) { return true }
  }

  false
}

fn Paper.is_in_strip_by_ink(self, pixel: Int) -> Bool {
  is_in_strip = @contrast.any_near(pixel, 1, near => @tone_at(near) != :pale)

  // Most touch strong ink, which spares them the wider look.
  is_in_strip and (@is_near(pixel, :strong, 1) or @is_near(pixel, :strong, longest_point))
}

// Whether a pale pixel is just where strong ink fades into the background.
fn Paper.is_fringe(self, pixel: Int) -> Bool {
  @is_near(pixel, :background, edge_width)
    and not @contrast.any_near(pixel, edge_width, near => @is_in_pale_part(near))
}

// It's too far from strong ink to be that ink's edge.
fn Paper.is_in_pale_part(self, pixel: Int) -> Bool {
  @tone_at(pixel) == :pale and not @is_near(pixel, :strong, edge_width)
}

// A field with every area that it encloses inked too. It had `inked` pixels, and gained `enclosed`.
type Fill { field: Field, inked: Int, enclosed: Int }

fn Fill.of(take field: Field) -> Fill {
  inked = field.inked_count()
  enclosed = if field.fill_enclosed() { field.inked_count() - inked } else { 0 }
  Fill { field, inked, enclosed }
}

// The ink with every area that it encloses inked too, or none if there's no such area.
pub fn filled_in(contrast: Contrast, ink: Field) -> Field? {
  by_ink = Fill.of(ink)
  best = fill_past_weak_spots(contrast, by_ink) else by_ink
  if best.enclosed > 0 { best.field } else { none }
}

// A fine line on paper can have spots that are marked but aren't ink, where a fill leaks out. That
// has happened if the marks enclose more than the ink's whole filled shape. A second fill is slow,
// so it's tried only on a line drawing.
fn fill_past_weak_spots(contrast: Contrast, by_ink: Fill) -> Fill? {
  is_line_drawing = line_drawing_sparseness * by_ink.inked < contrast.levels.size
  if contrast.is_opacity or not is_line_drawing { return none }
  by_marks = Fill.of(contrast.marks())
  if by_marks.enclosed > by_ink.inked + by_ink.enclosed { by_marks } else { none }
}
