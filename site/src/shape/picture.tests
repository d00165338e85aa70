import ./ink { ink_of }

// Paints a shape that touches the top left corner, and reads it back.
fn read_back(ink: [u8; 4], background: [u8; 4]) -> Text {
  var bytes = List<u8>()
  for mark in "#....##.....".bytes {
    bytes.extend(if mark == '#' { ink } else { background })
  }

  ink_of(Picture { width: 4, height: 3, bytes }.contrast()).depths
    .map(depth => if depth > 0 { "#" } else { "." })
    .join("")
}

test "a shape is found on white, on a dark color, or on nothing" {
  expect read_back([0, 0, 0, 255], [255, 255, 255, 255]) == "#....##....."
  expect read_back([20, 20, 200, 255], [20, 20, 40, 255]) == "#....##....."
  expect read_back([0, 0, 0, 255], [0, 0, 0, 0]) == "#....##....."
}

test "a faint smudge isn't a shape" {
  expect read_back([230, 230, 230, 255], [255, 255, 255, 255]) == "............"
}
