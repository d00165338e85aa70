import ../figure { hip }
import ../strokes { reach, rod }

// At one sample to a unit, this is the area in square units.
fn area_of(sketch: Figure) -> F64 {
  F64(Field.of_figure(sketch, 10).depths.count(depth => depth > 0))
}

test "an even bone covers a rectangle and two half circles" {
  var sketch = Figure()
  rod(edit sketch, hip, 30, 100, 20, 20)
  expect area_of(sketch).is_near(100 * 40 + 1256.6, 25)
}

test "a bone whose start swallows its end covers just that circle" {
  var sketch = Figure()
  rod(edit sketch, hip, 0, 5, 30, 2)
  expect area_of(sketch).is_near(2827.4, 25)
}

test "a web fills its triangle, whichever way round its corners go" {
  var sketch = Figure()
  right = reach(edit sketch, hip, 100, 0, 0, 0)
  top = reach(edit sketch, hip, 0, 100, 0, 0)
  if each(true, false) { sketch.web([hip, right, top]) } else { sketch.web([hip, top, right]) }
  field = Field.of_figure(sketch, 10)
  expect field.is_ink(45, 60) and not field.is_ink(60, 45)
}
