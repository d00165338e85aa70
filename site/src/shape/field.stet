// A field is a silhouette sampled on a grid. Creatures and the artist's own pictures both become
// fields, so they're compared and traced by the same code.
import ./figure { Bone, Bounds, Figure, Point, thinnest }
import ./strokes { mix }

part proofs/field

// Each depth is positive in the ink and negative outside it, and is zero on the edge.
pub data Field { width: Size, height: Size, depths: List<F64> }

const far_outside = -1000.0
const far_inside = 1000.0

pub fn Field.blank(width: Size, height: Size) -> Field {
  Field { width, height, depths: List.filled(width * height, far_outside) }
}

pub fn Field.depth(self, column: Int, row: Int) -> F64 {
  if 0 <= column < @width and 0 <= row < @height {
    @depths[row * @width + column]
  } else {
    far_outside
  }
}

pub fn Field.is_ink(self, column: Int, row: Int) -> Bool { @depth(column, row) > 0 }

pub fn Field.inked_count(self) -> Int { @depths.count(depth => depth > 0) }

pub fn Field.inked_share(self) -> F64 { F64(@inked_count()) / F64(@depths.size) }

// The smallest upright rectangle around the ink. Its right and bottom are just past the last
// sample.
pub fn Field.ink_bounds(self) -> Bounds? {
  claim every row in 0..@height {
    every column in 0..@width {
      if @is_ink(column, row) {
        result is some(frame)
          and frame.left <= column < frame.right
          and frame.top <= row < frame.bottom
      }
    }
  }

  claim if result is some(frame) { touches_every_side(self, frame) }

  var left: Int = @width, top: Int = @height, right = 0, bottom = 0
  for row in 0..@height {
    invariant (left, top, right, bottom) == (@width, @height, 0, 0)
      or touches_every_side(self, Bounds { left, top, right, bottom })

    for column in 0..@width {
      invariant (left, top, right, bottom) == (@width, @height, 0, 0)
        or touches_every_side(self, Bounds { left, top, right, bottom })

      if not @is_ink(column, row) { continue }
      (left, right) = (min(left, column), max(right, column + 1))
      (top, bottom) = (min(top, row), row + 1)
    }
  }

  if left < right { Bounds { left, top, right, bottom } } else { none }
}

spec fn touches_every_side(field: Field, frame: Bounds) -> Bool {
  (any row in 0..field.height { field.is_ink(frame.left, row) })
    and (any row in 0..field.height { field.is_ink(frame.right - 1, row) })
    and (any column in 0..field.width { field.is_ink(column, frame.top) })
    and (any column in 0..field.width { field.is_ink(column, frame.bottom - 1) })
}

// Merges squares of samples, so that neither side is over `most`. Each is ink if most of it was.
pub fn Field.shrunk(self, most: Size) -> Field {
  side = max(@width, @height).ceil_div(most)
  (width, height) = (@width.ceil_div(side), @height.ceil_div(side))
  var depths = List.filled(width * height, -F64(side * side) / 2)
  for row in 0..@height {
    for column in 0..@width {
      if @is_ink(column, row) { depths[row / side * width + column / side] += 1 }
    }
  }

  Field { width, height, depths }
}

// Samples it afresh, so that its longer side has this many. Depths are blended, so an edge that's
// enlarged stays smooth.
pub fn Field.scaled(self, side: Size) -> Field {
  longer = max(@width, @height)
  (width, height) = ((@width * side).ceil_div(longer), (@height * side).ceil_div(longer))
  step = F64(longer) / F64(side)
  depths = List.filled_by(width * height, sample => {
    (left, right, across) = neighbors(sample % width, step, @width)
    (top, bottom, down) = neighbors(sample / width, step, @height)
    upper = mix(@depth(left, top), @depth(right, top), across)
    lower = mix(@depth(left, bottom), @depth(right, bottom), across)
    mix(upper, lower, down)
  })

  Field { width, height, depths }
}

// The two old samples that a new one lies between, and how far it is toward the second.
fn neighbors(sample: Int, step: F64, count: Size) -> (Int, Int, F64) {
  place = max((F64(sample) + 0.5) * step - 0.5, 0)
  first = place.floor().to_int_clamped(0, count - 1)
  (first, min(first + 1, count - 1), place - F64(first))
}

// Samples are numbered row by row.
spec fn is_clear(field: Field, sample: Int) -> Bool {
  0 <= sample < field.depths.size and not (field.depths[sample] > 0)
}

spec fn starts_a_row(field: Field, sample: Int) -> Bool {
  opaque

  field.width > 0 and sample % field.width == 0
}

spec fn is_on_border(field: Field, sample: Int) -> Bool {
  sample < field.width
    or sample >= field.depths.size - field.width
    or starts_a_row(field, sample)
    or starts_a_row(field, sample + 1)
}

// A flood comes in at the border, and spreads up, down, left and right until it meets ink.
spec fn is_flood(field: Field, is_wet: [Bool]) -> Bool {
  field.width > 0
    and is_wet.size == field.depths.size
    and (every sample in 0..is_wet.size {
      if is_clear(field, sample) and not is_wet[sample] {
        not is_on_border(field, sample)
          and not is_wet[sample - 1]
          and not is_wet[sample + 1]
          and not is_wet[sample - field.width]
          and not is_wet[sample + field.width]
      }
    })
}

spec fn has_way_out(field: Field, sample: Int) -> Bool {
  opaque

  every is_wet: List<Bool> {
    if is_flood(field, is_wet) { is_wet.get(sample) == true }
  }
}

// Inks every area that the ink wholly encloses, and returns whether there was one.
pub fn Field.fill_enclosed(edit self) -> Bool {
  require @depths.size == @width * @height and @width > 0
  claim @width == old @width and @height == old @height and @depths.size == old @depths.size
  claim every sample in 0..@depths.size {
    is_clear(self, sample) == (is_clear(old self, sample) and has_way_out(old self, sample))
  }

  claim result
    == (any sample in 0..@depths.size { is_clear(self, sample) != is_clear(old self, sample) })

  is_open = @open_samples()
  var has_filled = false
  for sample in 0..is_open.size {
    invariant every other in 0..@depths.size {
      is_clear(self, other) == (is_clear(old self, other) and (other >= sample or is_open[other]))
    }

    if is_open[sample] or @depths[sample] > 0 { continue }
    @depths[sample] = far_inside
    has_filled = true
  }

  has_filled
}

// Whether each sample can be reached from the border without crossing ink. No step is diagonal,
// or it would slip through a thin, slanting line.
fn Field.open_samples(self) -> List<Bool> {
  proved require @depths.size == @width * @height and @width > 0
  claim result.size == @depths.size
  claim every sample in 0..result.size {
    result[sample] == (is_clear(self, sample) and has_way_out(self, sample))
  }

  var is_open = List.filled(@depths.size, false), starts = @border_samples()

  // A picture has millions of samples, so each turn opens a whole run of them along a row.
  while starts.pop() is some(start) {
    invariant all_lead_out(self, is_open, starts)

    // Runs are opened whole, which is why one start is enough for each.
    invariant has_whole_runs(self, is_open)
    invariant covers_border(self, is_open, starts)
    invariant covers_next_rows(self, is_open, starts, -@width)
    invariant covers_next_rows(self, is_open, starts, @width)

    if is_open[start] or @depths[start] > 0 { continue }
    (first, end) = @run_around(start)
    proof run_leads_out(self, first, start, end)
    is_open[first..end].fill(true)
    if start >= @width { @add_run_starts(edit starts, first - @width, end - @width) }
    if start + @width < @depths.size { @add_run_starts(edit starts, first + @width, end + @width) }
  }

  proof search_ends_in_a_flood(self, is_open)
  is_open
}

// Whether most of the border is clear. A closely cropped character touches a little of it.
pub fn Field.has_margin(self) -> Bool {
  require @depths.size == @width * @height and @width > 0

  border = @border_samples()
  border.count(sample => @depths[sample] > 0) < border.size / 4
}

fn Field.border_samples(self) -> List<Int> {
  proved require @depths.size == @width * @height and @width > 0
  claim every sample in 0..@depths.size { result.has(sample) == is_on_border(self, sample) }

  var border = List<Int>()
  for column in 0..@width {
    invariant every sample in 0..@depths.size {
      border.has(sample) == (sample < column or 0 <= sample - (@depths.size - @width) < column)
    }

    border.extend([column, (@height - 1) * @width + column])
  }

  for row in 0..@height {
    invariant every sample in 0..@depths.size {
      border.has(sample)
        == (is_on_border(self, sample)
          and (sample < max(row * @width, @width) or sample >= @depths.size - @width))
    }

    border.extend([row * @width, (row + 1) * @width - 1])
  }

  border
}

// The clear samples to either side of this one, as far as the ink or the end of its row.
fn Field.run_around(self, start: Int) -> (Int, Int) {
  proved require @depths.size == @width * @height and @width > 0 and is_clear(self, start)
  claim result.0 <= start < result.1 and is_whole_run(self, result.0, result.1)
  claim (result.0 >= @width) == (result.1 > @width)
  claim (result.0 + @width < @depths.size) == (result.1 + @width <= @depths.size)

  row_start = start - start % @width
  var first = start, end = start + 1
  while first > row_start and not (@depths[first - 1] > 0) {
    invariant row_start <= first <= start
      and (every sample in first..start { is_clear(self, sample) })

    first -= 1
  }

  while end < row_start + @width and not (@depths[end] > 0) { end += 1 }

  (first, end)
}

// Adds the first sample of each clear stretch between these two.
fn Field.add_run_starts(self, edit starts: List<Int>, first: Int, end: Int) {
  proved require 0 <= first <= end <= @depths.size
  claim every sample in 0..@depths.size {
    starts.has(sample) == ((old starts).has(sample) or starts_a_stretch(self, sample, first, end))
  }

  for next in first..end {
    if @depths[next] > 0 { continue }
    if next == first or @depths[next - 1] > 0 { starts.push(next) }
  }
}

// Samples a figure every `step` ticks.
pub fn Field.of_figure(figure: Figure, step: Int) -> Field {
  require step > 0

  frame = figure.bounds().padded(2 * step)
  var field = Field.blank(frame.width() / step + 1, frame.height() / step + 1)
  for bone in figure.bones {
    field.paint(frame, step, bone.bounds(), point => depth_in_bone(bone, point))
  }

  for web in figure.webs {
    corners = figure.corners_of(web)
    area = Bounds.of_points(corners) else continue
    field.paint(frame, step, area, point => if encloses(corners, point) {
      F64(thinnest)
    } else {
      far_outside
    })
  }

  field
}

// Adds a shape that lies within `area`. The samples just outside it are needed to place its edge.
fn Field.paint(edit self, frame: Bounds, step: Int, area: Bounds, depth_at: fn(Point) -> F64) {
  near = area.padded(step)
  for row in (near.top - frame.top) / step..=(near.bottom - frame.top) / step {
    for column in (near.left - frame.left) / step..=(near.right - frame.left) / step {
      depth = depth_at(Point { x: frame.left + column * step, y: frame.top + row * step })
      if depth > @depths[row * @width + column] { @depths[row * @width + column] = depth }
    }
  }
}

// A bone is a circle that changes size as it slides. This finds where it best covers the point.
fn depth_in_bone(bone: Bone, point: Point) -> F64 {
  (run, rise) = (F64(bone.end.x - bone.start.x), F64(bone.end.y - bone.start.y))
  (x, y) = (F64(point.x - bone.start.x), F64(point.y - bone.start.y))
  swell = F64(bone.end_radius - bone.start_radius)
  length_squared = run * run + rise * rise
  along = if length_squared > swell * swell {
    slant = swell / (length_squared - swell * swell).sqrt()
    ((x * run + y * rise + slant * (x * rise - y * run).abs()) / length_squared).clamp(0, 1)
  } else if swell > 0 {
    1.0
  } else {
    0.0
  }

  F64(bone.start_radius) + swell * along - length(x - run * along, y - rise * along)
}

// A point is inside if an odd number of edges pass to its right.
fn encloses(corners: [Point], point: Point) -> Bool {
  var is_inside = false
  for i, from in corners {
    to = corners[(i + 1) % corners.size]
    if (from.y > point.y) == (to.y > point.y) { continue }
    crossing = from.x + (to.x - from.x) * (point.y - from.y) / (to.y - from.y)
    if crossing > point.x { is_inside = not is_inside }
  }

  is_inside
}

fn length(x: F64, y: F64) -> F64 { (x * x + y * y).sqrt() }
