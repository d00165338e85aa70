import ./figure { hip }
import ./strokes { rod }

test "an even bone is two half circles and their sides" {
  var sketch = Figure()
  rod(edit sketch, hip.socket_for(:tail), 0, 10, 2, 2)
  expect path_of(sketch, parts: [:tail])
    == "M100 -20A20 20 0 0 1 120 0A20 20 0 0 1 100 20L0 20A20 20 0 0 1 -20 0A20 20 0 0 1 0 -20Z"
  expect path_of(sketch, parts: [:horns]) == ""
}

test "a web is wound clockwise" {
  (a, b, c) = (Point { x: 0, y: 0 }, Point { x: 5, y: 0 }, Point { x: 0, y: 5 })
  expect web_path([a, b, c]) == "M0 0 5 0 0 5Z"
  expect web_path([a, c, b]) == "M5 0 0 5 0 0Z"
}
