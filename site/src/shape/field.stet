// A field is a silhouette sampled on a grid. Creatures and the artist's own pictures both become
// fields, so they're compared and traced by the same code.
import ./figure { Bone, Bounds, Figure, Point, thinnest }

// Each depth is positive in the ink and negative outside it, and is zero on the edge.
pub data Field { width: Size, height: Size, depths: List<F64> }

const far_outside = -1000.0
const far_inside = 1000.0

pub fn Field.blank(width: Size, height: Size) -> Field {
  Field { width, height, depths: List.filled(width * height, far_outside) }
}

pub fn Field.depth(self, column: Int, row: Int) -> F64 {
  if 0 <= column < @width and 0 <= row < @height {
    @depths[row * @width + column]
  } else {
    far_outside
  }
}

pub fn Field.is_ink(self, column: Int, row: Int) -> Bool { @depth(column, row) > 0 }

// Inks every area that the ink wholly encloses, and returns whether there was one.
pub fn Field.fill_enclosed(edit self) -> Bool {
  var has_filled = false
  for sample, is_open in @open_samples() {
    if is_open or @depths[sample] > 0 { continue }
    @depths[sample] = far_inside
    has_filled = true
  }

  has_filled
}

// Whether each sample can be reached from the border without crossing ink. No step is diagonal,
// or it would slip through a thin, slanting line.
fn Field.open_samples(self) -> List<Bool> {
  var is_open = List.filled(@depths.size, false), starts = List<Int>()
  for column in 0..@width { starts.extend([column, (@height - 1) * @width + column]) }
  for row in 0..@height { starts.extend([row * @width, (row + 1) * @width - 1]) }

  // A picture has millions of samples, so each turn opens a whole run of them along a row.
  while starts.pop() is some(start) {
    if is_open[start] or @depths[start] > 0 { continue }
    row_start = start - start % @width
    var first = start, end = start + 1
    while first > row_start and @depths[first - 1] <= 0 { first -= 1 }
    while end < row_start + @width and @depths[end] <= 0 { end += 1 }
    is_open[first..end].fill(true)
    for step in [-@width, @width] {
      if not (0 <= start + step < @depths.size) { continue }
      for next in first + step..end + step {
        if @depths[next] > 0 { continue }
        if next == first + step or @depths[next - 1] > 0 { starts.push(next) }
      }
    }
  }

  is_open
}

// Samples a figure every `step` ticks.
pub fn Field.of_figure(figure: Figure, step: Int) -> Field {
  require step > 0

  frame = figure.bounds().padded(2 * step)
  var field = Field.blank(frame.width() / step + 1, frame.height() / step + 1)
  for bone in figure.bones {
    field.paint(frame, step, bone.bounds(), point => depth_in_bone(bone, point))
  }

  for web in figure.webs {
    corners = figure.corners_of(web)
    area = Bounds.of_points(corners) else continue
    field.paint(frame, step, area, point => if encloses(corners, point) {
      F64(thinnest)
    } else {
      far_outside
    })
  }

  field
}

// Adds a shape that lies within `area`. The samples just outside it are needed to place its edge.
fn Field.paint(edit self, frame: Bounds, step: Int, area: Bounds, depth_at: fn(Point) -> F64) {
  near = area.padded(step)
  for row in (near.top - frame.top) / step..=(near.bottom - frame.top) / step {
    for column in (near.left - frame.left) / step..=(near.right - frame.left) / step {
      depth = depth_at(Point { x: frame.left + column * step, y: frame.top + row * step })
      if depth > @depths[row * @width + column] { @depths[row * @width + column] = depth }
    }
  }
}

// A bone is a circle that changes size as it slides. This finds where it best covers the point.
fn depth_in_bone(bone: Bone, point: Point) -> F64 {
  (run, rise) = (F64(bone.end.x - bone.start.x), F64(bone.end.y - bone.start.y))
  (x, y) = (F64(point.x - bone.start.x), F64(point.y - bone.start.y))
  swell = F64(bone.end_radius - bone.start_radius)
  length_squared = run * run + rise * rise
  along = if length_squared > swell * swell {
    slant = swell / (length_squared - swell * swell).sqrt()
    ((x * run + y * rise + slant * (x * rise - y * run).abs()) / length_squared).clamp(0, 1)
  } else if swell > 0 {
    1.0
  } else {
    0.0
  }

  F64(bone.start_radius) + swell * along - length(x - run * along, y - rise * along)
}

// A point is inside if an odd number of edges pass to its right.
fn encloses(corners: [Point], point: Point) -> Bool {
  var is_inside = false
  for i, from in corners {
    to = corners[(i + 1) % corners.size]
    if (from.y > point.y) == (to.y > point.y) { continue }
    crossing = from.x + (to.x - from.x) * (point.y - from.y) / (to.y - from.y)
    if crossing > point.x { is_inside = not is_inside }
  }

  is_inside
}

fn length(x: F64, y: F64) -> F64 { (x * x + y * y).sqrt() }
