// Draws line drawings, which may be painted in or have flaws.
import math { pi }
import ../anatomy/anatomy { figure_of }
import ../rules/family { Creature }
import ../rules/likeness { Stamp }
import ../shape/field { Field }
import ../shape/figure { Bounds, Point }
import ../shape/outline { Outline }
import ./png { black, blends, clear, png_with, white }
import ./spans { Stroke, closed, spans_at, whole }

const cream: u32 = 0xebe1d2ff
const green: u32 = 0x2e8b3cff

// The belly is all that's more than `rim_width` pixels inside the edge.
pub table Paint | paper: u32 | line: u32 | rim: u32 | belly: u32 {
  line_on_white | white      | black     | white    | white
  line_on_clear | clear      | black     | clear    | clear
  line_on_black | black      | white     | black    | black
  cream_inside  | white      | black     | cream    | cream
  white_belly   | white      | green     | green    | white
  solid_black   | white      | black     | black    | black
}

const rim_width = 10
const usual_margin = 20

pub table Cover | color: u32 {
  cut_away      | clear
  inked         | black
  whited_out    | white
}

// A rectangle of pixels that's painted over the strokes.
data Patch { cover: Cover, left: Int, top: Int, width: Int, height: Int }

// Strokes that are two pixels wide, on a square page.
pub data Sketch { side: Size, strokes: List<Stroke>, patches: List<Patch> = [] }

pub fn Sketch.of_creature(
  creature: Creature,
  side: Size = 700,
  margin: Int = usual_margin,
) -> Sketch {
  loops = Outline.of_figure(figure_of(creature.genome)).loops
  Sketch.fitted(loops.map(points => closed(points)), side, margin)
}

pub fn Sketch.of_arc(degrees: Int, side: Size = 700) -> Sketch {
  points = List.filled_by(degrees + 1, degree => {
    angle = F64(degree) * pi / 180
    Point { x: whole(10_000 * angle.cos()), y: whole(10_000 * angle.sin()) }
  })

  Sketch.fitted([points], side, usual_margin)
}

fn Sketch.fitted(strokes: [List<Point>], side: Size, margin: Int) -> Sketch {
  bounds = Bounds.of_points(strokes.flat_map(points => points)) else panic("there's a stroke")
  scale = F64(side - 2 * margin) / F64(max(bounds.width(), bounds.height()))
  placed = strokes.map(points => points.map(point => {
    (
      F64(margin) + F64(point.x - bounds.left) * scale,
      F64(margin) + F64(point.y - bounds.top) * scale,
    )
  }))

  Sketch { side, strokes: placed }
}

// Adds a square of scales in the middle of the page, with this many to a side.
pub fn Sketch.with_scales(self, count: Int) -> Sketch {
  var strokes = @strokes
  for place in 0..count * count {
    x = F64(@side / 2 + (place % count - count / 2) * 20)
    y = F64(@side / 2 + (place / count - count / 2) * 20)
    strokes.push([(x, y), (x + 3, y + 8), (x + 7, y + 11), (x + 11, y + 8), (x + 14, y)])
  }

  Sketch { ..self, strokes }
}

pub fn Sketch.with_patch(
  self,
  cover: Cover,
  left: Int,
  top: Int,
  width: Int,
  height: Int,
) -> Sketch {
  Sketch { ..self, patches: @patches + [Patch { cover, left, top, width, height }] }
}

// Adds a square band, which starts `inset` pixels in from the page's edge.
pub fn Sketch.with_band(self, cover: Cover, inset: Int, thickness: Int) -> Sketch {
  (length, far) = (@side - 2 * inset, @side - inset - thickness)
  @with_patch(cover, inset, inset, length, thickness)
    .with_patch(cover, inset, far, length, thickness)
    .with_patch(cover, inset, inset, thickness, length)
    .with_patch(cover, far, inset, thickness, length)
}

pub fn Sketch.mirrored(self) -> Sketch {
  Sketch {
    ..self,
    strokes: @strokes.map(points => points.map(((x, y)) => (F64(@side - 1) - x, y))),
  }
}

// A pixel is the line's strength there, plus one of these for what lies under the line.
const strengths = 64
const on_paper = 0
const on_rim = 64
const on_belly = 128

// Each cover has one color, after those.
const first_cover = 192

// The solid shape within the first stroke, which is a creature's outer edge. A line's soft
// fringe is ink from half of its strength.
pub fn Sketch.solid(self) -> Stamp {
  pixels = Sketch { ..self, strokes: [@strokes[0]] }.pixels()
  depths = pixels.map(pixel => F64(Int(pixel) - strengths / 2) + 0.5)
  Stamp.of_field(Field { width: @side, height: @side, depths }) else panic("a stroke has ink")
}

pub fn Sketch.png(self, paint: Paint) -> List<u8> {
  var palette = List<u32>()
  for under in [paint.paper, paint.rim, paint.belly] {
    palette.extend(blends(under, paint.line, strengths))
  }

  for cover in Cover.all { palette.push(cover.color) }
  png_with(palette, @pixels(), @side)
}

fn Sketch.pixels(self) -> List<u8> {
  var pixels = List.filled(@side * @side, u8(on_paper))
  for row in 0..@side {
    for (left, right) in spans_at(@strokes, F64(row)) {
      pixels[row * @side + whole(left)..row * @side + whole(right)].fill(u8(on_belly))
    }
  }

  segments =
    @strokes.flat_map(points => List.filled_by(points.size - 1, i => (points[i], points[i + 1])))
  for (from, to) in segments {
    for row in whole(min(from.1, to.1)) - rim_width..=whole(max(from.1, to.1)) + rim_width {
      for column in whole(min(from.0, to.0)) - rim_width..=whole(max(from.0, to.0)) + rim_width {
        distance = distance_to_segment(F64(column), F64(row), from, to)
        if distance > F64(rim_width) { continue }
        pixel = Int(pixels[row * @side + column])
        strength = whole((1.5 - distance).clamp(0, 1) * F64(strengths - 1))
        under = if pixel < on_rim { on_paper } else { on_rim }
        pixels[row * @side + column] = u8(under + max(strength, pixel % strengths))
      }
    }
  }

  for patch in @patches {
    for row in patch.top..patch.top + patch.height {
      start = row * @side + patch.left
      pixels[start..start + patch.width].fill(u8(first_cover + Int(patch.cover)))
    }
  }

  pixels
}

fn distance_to_segment(x: F64, y: F64, from: (F64, F64), to: (F64, F64)) -> F64 {
  (run, rise) = (to.0 - from.0, to.1 - from.1)
  along =
    (((x - from.0) * run + (y - from.1) * rise) / max(run * run + rise * rise, 0.01)).clamp(0, 1)
  (across, down) = (x - from.0 - run * along, y - from.1 - rise * along)
  (across * across + down * down).sqrt()
}
