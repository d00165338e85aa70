// The strokes that parts are built from. Lengths are in units. Headings are in degrees, where 0 is
// the way that the creature faces and 90 is up.
import ./figure { Figure, Joint, Point, Radius, thinnest, ticks_per_unit }

// A curve turns evenly by `turn` degrees, and by `curl` more, most of which comes near its tip.
// `radii` are spread evenly along it.
pub data Curve {
  heading: F64,
  length: F64,
  radii: List<F64>,
  turn: F64 = 0,
  curl: F64 = 0,
  steps: Int = 8,
}

const sharpest_bend = 8.0

fn ticks(units: F64) -> Int {
  (units * ticks_per_unit).round().to_int() else panic("a measure is always finite")
}

// A taper eases into the thinnest radius, so that its point isn't a stalk.
fn radius_of(units: F64) -> Radius {
  wanted = max(ticks(units), 0)
  max(wanted, thinnest + wanted * 2 / 5)
}

// Grows one bone to a place that's `forward` and `up` from the joint.
pub fn reach(
  edit figure: Figure,
  from: Joint,
  forward: F64,
  up: F64,
  start_radius: F64,
  end_radius: F64,
) -> ignorable Joint {
  offset = Point { x: ticks(forward), y: -ticks(up) }
  figure.grow(from, offset, radius_of(start_radius), radius_of(end_radius))
}

// Grows one bone along a heading.
pub fn rod(
  edit figure: Figure,
  from: Joint,
  heading: F64,
  length: F64,
  start_radius: F64,
  end_radius: F64,
) -> ignorable Joint {
  angle = heading.to_radians()
  reach(edit figure, from, length * angle.cos(), length * angle.sin(), start_radius, end_radius)
}

// Returns `from`, and then the joint at the end of each of the curve's steps.
pub fn curve(edit figure: Figure, from: Joint, path: Curve) -> ignorable List<Joint> {
  var joints: List<Joint> = [from]
  marks = spread(0, 1, path.steps + 1)
  for step in 0..path.steps {
    joints.push(follow(edit figure, tip(joints), path, marks[step], marks[step + 1]))
  }

  joints
}

// Grows one stretch of a curve, with enough bones that it doesn't look faceted.
fn follow(edit figure: Figure, from: Joint, path: Curve, start: F64, end: F64) -> Joint {
  bend = (path.heading_along(end) - path.heading_along(start)).abs()
  bones = 1 + (bend / sharpest_bend).to_int_clamped(0, 3)
  marks = spread(start, end, bones + 1)
  var joint = from
  for i in 0..bones {
    (near, far) = (marks[i], marks[i + 1])
    heading = path.heading_along((near + far) / 2)
    (near_radius, far_radius) = (smooth_sample(path.radii, near), smooth_sample(path.radii, far))
    joint = rod(edit figure, joint, heading, path.length * (far - near), near_radius, far_radius)
  }

  joint
}

fn Curve.heading_along(self, along: F64) -> F64 {
  @heading + @turn * along + @curl * along * along * along
}

pub fn tip(joints: [Joint]) -> Joint { joints[joints.size - 1] }

pub fn ball(edit figure: Figure, at: Joint, radius: F64) {
  rod(edit figure, at, 0, 0, radius, radius)
}

// A claw, a tooth or a quill, which tapers to a point.
pub fn thorn(
  edit figure: Figure,
  from: Joint,
  heading: F64,
  length: F64,
  radius: F64,
  turn: F64 = 0,
) -> ignorable Joint {
  steps = 1 + (turn.abs() / 12).to_int_clamped(0, 12)
  tip(curve(edit figure, from, Curve { heading, length, radii: [radius, 0], turn, steps }))
}

// A feather, an ear or a fin, which swells before it comes to a point.
pub fn leaf(
  edit figure: Figure,
  from: Joint,
  heading: F64,
  length: F64,
  radius: F64,
  turn: F64 = 0,
) {
  radii: List<F64> = [radius * 0.4, radius * 0.85, radius, radius * 0.65, 0]
  curve(edit figure, from, Curve { heading, length, radii, turn })
}

// Stretches skin between neighboring ribs that fan out from `hub`. Its edge sags toward the hub.
pub fn membrane(edit figure: Figure, hub: Joint, rib_tips: [Joint], sag: F64 = 0.25) {
  for i in 1..rib_tips.size {
    first = offset_of(figure, rib_tips[i - 1], hub)
    second = offset_of(figure, rib_tips[i], hub)
    var hem: List<Joint> = [hub, rib_tips[i - 1]]
    for along in spread(0.1, 1, 10) {
      slack = 4 * sag * along * (1 - along)
      x = mix(mix(F64(first.x), F64(second.x), along), 0, slack)
      y = mix(mix(F64(first.y), F64(second.y), along), 0, slack)
      last = offset_of(figure, tip(hem), hub)
      (forward, up) = ((x - F64(last.x)) / ticks_per_unit, (F64(last.y) - y) / ticks_per_unit)
      hem.push(reach(edit figure, tip(hem), forward, up, 0, 0))
    }

    figure.web(hem)
  }
}

// A stroke has to measure from its own start, or it would round differently on another body.
fn offset_of(figure: Figure, joint: Joint, origin: Joint) -> Point {
  (place, start) = (figure.bones[joint.bone].end, figure.bones[origin.bone].end)
  Point { x: place.x - start.x, y: place.y - start.y }
}

// Grows a thorn from each joint, `lean` degrees off its bone, which clears the skin by `length`.
pub fn bristle(edit figure: Figure, joints: [Joint], lean: F64, length: F64, turn: F64 = 0) {
  for joint in joints {
    radius = F64(figure.bones[joint.bone].end_radius) / ticks_per_unit
    heading = heading_at(figure, joint) + lean
    thorn(edit figure, joint, heading, radius + length, 2 + radius * 0.55, turn: turn)
  }
}

pub fn heading_at(figure: Figure, joint: Joint) -> F64 {
  bone = figure.bones[joint.bone]
  F64(bone.start.y - bone.end.y).atan2(F64(bone.end.x - bone.start.x)).to_degrees()
}

// `count` evenly spaced numbers, from `first` to `last`.
pub fn spread(first: F64, last: F64, count: Size) -> List<F64> {
  require count >= 2

  List.filled_by(count, i => mix(first, last, F64(i) / F64(count - 1)))
}

pub fn mix(first: F64, last: F64, along: F64) -> F64 { first + (last - first) * along }

// Reads a Catmull-Rom spline through the values, where `along` runs from 0 to 1.
fn smooth_sample(values: [F64], along: F64) -> F64 {
  place = along * F64(values.size - 1)
  i = place.floor().to_int_clamped(0, values.size - 2)
  t = place - F64(i)
  rise = values[i + 1] - values[i]
  slope_in = if i == 0 { rise } else { (values[i + 1] - values[i - 1]) / 2 }
  slope_out = if i + 2 == values.size { rise } else { (values[i + 2] - values[i]) / 2 }
  values[i] + rise * t + t * (1 - t) * mix(slope_in - rise, rise - slope_out, t)
}
