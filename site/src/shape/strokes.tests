import ./figure { Bounds, hip }

test "a rod starts where its joint is, and up is toward the top" {
  var sketch = Figure()
  elbow = rod(edit sketch, hip, 0, 30, 5, 4)
  hand = rod(edit sketch, elbow.socket_for(:horns), 90, 20, 4, 2)
  bone = sketch.bones[hand.bone]
  expect bone.start == Point { x: 300, y: 0 } and bone.end == Point { x: 300, y: -200 }
  expect bone.part == :horns
  expect sketch.bounds() == Bounds { left: -50, top: -220, right: 340, bottom: 50 }
}

test "a curve that turns through a half circle ends a diameter away" {
  var sketch = Figure()
  path = Curve { heading: 0, length: 314.16, radii: [10, 20, 5], turn: 180, steps: 40 }
  joints = curve(edit sketch, hip, path)
  end = sketch.bones[tip(joints).bone].end
  expect end.x == 0 and (end.y + 2000).abs() <= 5
  expect [20, 40].map(i => sketch.bones[joints[i].bone].end_radius) == [200, 50]
}

test "a thorn's point still has some width" {
  var sketch = Figure()
  point = thorn(edit sketch, hip, 45, 30, 6, turn: 40)
  expect sketch.bones[point.bone].end_radius == thinnest
}

test "a membrane sags between its ribs" {
  var sketch = Figure()
  ribs = [thorn(edit sketch, hip, 0, 100, 2), thorn(edit sketch, hip, 90, 100, 2)]
  membrane(edit sketch, hip, ribs, sag: 0.2)
  expect sketch.webs.size == 1
  expect sketch.corners_of(sketch.webs[0])[6] == Point { x: 400, y: -400 }
}

// Draws one of every stroke from a place, and returns the ends of their bones as measured from it.
fn strokes_at(forward: F64, up: F64, length: F64) -> List<Point> {
  var sketch = Figure()
  hub = reach(edit sketch, hip, forward, up, 0, 0)
  ribs = spread(0, 330, 12).map(heading => thorn(edit sketch, hub, heading, length, 2, turn: 20))
  membrane(edit sketch, hub, ribs)
  bristle(edit sketch, ribs, 70, length)
  leaf(edit sketch, hub, 30, length, 9)
  ball(edit sketch, hub, length)
  origin = sketch.bones[hub.bone].end
  sketch.bones[hub.bone..].map(bone => Point { x: bone.end.x - origin.x, y: bone.end.y - origin.y })
}

test "every stroke is the same wherever it starts" (forward: i16, up: i16, length: u8) {
  expect strokes_at(F64(forward), F64(up), F64(length)) == strokes_at(0, 0, F64(length))
}
