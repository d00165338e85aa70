// Fills an outline a row at a time.

pub type Stroke = List<(F64, F64)>

// The stretches of the level line at `y` that lie between alternate crossings of the strokes.
pub fn spans_at(strokes: [Stroke], y: F64) -> List<(F64, F64)> {
  var crossings = List<F64>()
  for points in strokes {
    for i in 1..points.size {
      (from, to) = (points[i - 1], points[i])
      if (from.1 > y) == (to.1 > y) { continue }
      crossings.push(from.0 + (to.0 - from.0) * (y - from.1) / (to.1 - from.1))
    }
  }

  crossings.sort_with((a, b) => a < b)
  List.filled_by(crossings.size / 2, i => (crossings[2 * i], crossings[2 * i + 1]))
}

// A loop as a stroke, which ends where it began.
pub fn closed<T: Copy>(points: [T]) -> List<T> { points + [points[0]] }

pub fn whole(number: F64) -> Int { number.round().to_int() else panic("it's finite") }
