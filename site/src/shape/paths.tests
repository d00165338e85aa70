import ./figure { hip }
import ./strokes { rod }

test "an even bone is two half circles and their sides" {
  var sketch = Figure()
  rod(edit sketch, hip.socket_for(:tail), 0, 10, 2, 2)
  expect path_of(sketch, parts: [:tail])
    == "M100 -20A20 20 0 0 1 120 0A20 20 0 0 1 100 20L0 20A20 20 0 0 1 -20 0A20 20 0 0 1 0 -20Z"
  expect path_of(sketch, parts: [:horns]) == ""
}

test "a triangle is wound clockwise" {
  (a, b, c) = (Point { x: 0, y: 0 }, Point { x: 5, y: 0 }, Point { x: 0, y: 5 })
  expect triangle_path(each([a, b, c], [a, c, b])) == "M0 0 5 0 0 5Z"
}
