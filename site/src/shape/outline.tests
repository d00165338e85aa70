import random
import ../anatomy/anatomy { figure_of }
import ../rules/genome { Genome }
import ./figure { hip }
import ./strokes { ball, rod }

test "a ball's outline stays on its circle" {
  var sketch = Figure()
  ball(edit sketch, hip, 30)
  [ring] = Outline.of_figure(sketch).loops else panic("there's one loop")

  // The center is a radius in, after two steps of margin and half a sample.
  expect ring.all(point => F64(point.x - 330).hypot(F64(point.y - 330)).is_near(300, 1))
  expect F64(area_within(ring)).is_near(282_743, 2500)
}

test "a square frame has one edge and one hole" {
  var sketch = Figure(), corner = hip
  for heading in [0.0, 90, 180, 270] { corner = rod(edit sketch, corner, heading, 100, 10, 10) }
  areas = Outline.of_figure(sketch).loops.map(points => F64(area_within(points)))
  expect areas.size == 2 and areas[0].is_near(1_431_416, 5000) and areas[1].is_near(-640_000, 5000)
}

test "a creature has one outer edge, which holds all of its ink" {
  var rng = random.new(each(0..60))
  sketch = figure_of(Genome.random(edit rng))
  areas = Outline.of_figure(sketch).loops.map(points => area_within(points))
  expect areas.count(area => area > 0) == 1
  ink = 400 * Field.of_figure(sketch, 20).depths.count(depth => depth > 0)
  expect (areas.sum() - ink).abs() < ink / 50
}
