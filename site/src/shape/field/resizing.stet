// The two ways to change a field's size.
part of field

// Merges squares of samples, so that neither side is over `most`. Each is ink if most of it was.
// This only asks which samples are ink, so it suits a field whose depths jump, as where it's been
// filled in. It never enlarges.
pub fn Field.shrunk(self, most: Size) -> Field {
  side = max(@width, @height).ceil_div(most)
  (width, height) = (@width.ceil_div(side), @height.ceil_div(side))
  var depths = List.filled(width * height, -F64(side * side) / 2)
  for row in 0..@height {
    for column in 0..@width {
      if @is_ink(column, row) { depths[row / side * width + column / side] += 1 }
    }
  }

  Field { width, height, depths }
}

// Samples it afresh, so that its longer side has this many. Depths are blended, so an edge that's
// enlarged stays smooth, but a thin line can fall between the new samples.
pub fn Field.scaled(self, side: Size) -> Field {
  longer = max(@width, @height)
  (width, height) = ((@width * side).ceil_div(longer), (@height * side).ceil_div(longer))
  step = F64(longer) / F64(side)
  depths = List.filled_by(width * height, sample => {
    (left, right, across) = neighbors(sample % width, step, @width)
    (top, bottom, down) = neighbors(sample / width, step, @height)
    upper = mix(@depth(left, top), @depth(right, top), across)
    lower = mix(@depth(left, bottom), @depth(right, bottom), across)
    mix(upper, lower, down)
  })

  Field { width, height, depths }
}

// The two old samples that a new one lies between, and how far it is toward the second.
fn neighbors(sample: Int, step: F64, count: Size) -> (Int, Int, F64) {
  place = max((F64(sample) + 0.5) * step - 0.5, 0)
  first = place.floor().to_int_clamped(0, count - 1)
  (first, min(first + 1, count - 1), place - F64(first))
}
