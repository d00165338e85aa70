// Paints a creature's bones and webs onto a field.
part of field

// Samples a figure every `step` ticks.
pub fn Field.of_figure(figure: Figure, step: Int) -> Field {
  require step > 0

  frame = figure.bounds().padded(2 * step)
  var field = Field.blank(frame.width() / step + 1, frame.height() / step + 1)
  for bone in figure.bones {
    field.paint(frame, step, bone.bounds(), point => depth_in_bone(bone, point))
  }

  for web in figure.webs {
    corners = figure.corners_of(web)
    area = Bounds.of_points(corners) else continue
    field.paint(frame, step, area, point => if encloses(corners, point) {
      F64(thinnest)
    } else {
      far_outside
    })
  }

  field
}

// Adds a shape that lies within `area`. The samples just outside it are needed to place its edge.
fn Field.paint(edit self, frame: Bounds, step: Int, area: Bounds, depth_at: fn(Point) -> F64) {
  near = area.padded(step)
  for row in (near.top - frame.top) / step..=(near.bottom - frame.top) / step {
    for column in (near.left - frame.left) / step..=(near.right - frame.left) / step {
      depth = depth_at(Point { x: frame.left + column * step, y: frame.top + row * step })
      if depth > @depths[row * @width + column] { @depths[row * @width + column] = depth }
    }
  }
}

// A bone is a circle that changes size as it slides. This finds where it best covers the point.
fn depth_in_bone(bone: Bone, point: Point) -> F64 {
  (run, rise) = (F64(bone.end.x - bone.start.x), F64(bone.end.y - bone.start.y))
  (x, y) = (F64(point.x - bone.start.x), F64(point.y - bone.start.y))
  swell = F64(bone.end_radius - bone.start_radius)
  length_squared = run * run + rise * rise
  along = if length_squared > swell * swell {
    slant = swell / (length_squared - swell * swell).sqrt()
    ((x * run + y * rise + slant * (x * rise - y * run).abs()) / length_squared).clamp(0, 1)
  } else if swell > 0 {
    1.0
  } else {
    0.0
  }

  F64(bone.start_radius) + swell * along - length(x - run * along, y - rise * along)
}

// A point is inside if an odd number of edges pass to its right.
fn encloses(corners: [Point], point: Point) -> Bool {
  var is_inside = false
  for i, from in corners {
    to = corners[(i + 1) % corners.size]
    if (from.y > point.y) == (to.y > point.y) { continue }
    crossing = from.x + (to.x - from.x) * (point.y - from.y) / (to.y - from.y)
    if crossing > point.x { is_inside = not is_inside }
  }

  is_inside
}

fn length(x: F64, y: F64) -> F64 { (x * x + y * y).sqrt() }
