// A field is a silhouette sampled on a grid. Creatures and the artist's own pictures both become
// fields, so they're compared and traced by the same code.
import ./figure { Bone, Bounds, Figure, Point, thinnest }
import ./strokes { mix }

part field/filling
part field/painting
part field/resizing
part proofs/filling

// Each depth is positive in the ink and negative outside it, and is zero on the edge.
pub data Field { width: Size, height: Size, depths: List<F64> }

const far_outside = -1000.0

pub fn Field.blank(width: Size, height: Size) -> Field {
  Field { width, height, depths: List.filled(width * height, far_outside) }
}

pub fn Field.depth(self, column: Int, row: Int) -> F64 {
  if 0 <= column < @width and 0 <= row < @height {
    @depths[row * @width + column]
  } else {
    far_outside
  }
}

pub fn Field.is_ink(self, column: Int, row: Int) -> Bool { @depth(column, row) > 0 }

pub fn Field.inked_count(self) -> Int { @depths.count(depth => depth > 0) }

pub fn Field.inked_share(self) -> F64 { F64(@inked_count()) / F64(@depths.size) }

// The smallest upright rectangle around the ink. Its right and bottom are just past the last
// sample.
pub fn Field.ink_bounds(self) -> Bounds? {
  claim every row in 0..@height {
    every column in 0..@width {
      if @is_ink(column, row) {
        result is some(frame)
          and frame.left <= column < frame.right
          and frame.top <= row < frame.bottom
      }
    }
  }

  claim if result is some(frame) { touches_every_side(self, frame) }

  var left: Int = @width, top: Int = @height, right = 0, bottom = 0
  for row in 0..@height {
    invariant (left, top, right, bottom) == (@width, @height, 0, 0)
      or touches_every_side(self, Bounds { left, top, right, bottom })

    for column in 0..@width {
      invariant (left, top, right, bottom) == (@width, @height, 0, 0)
        or touches_every_side(self, Bounds { left, top, right, bottom })

      if not @is_ink(column, row) { continue }
      (left, right) = (min(left, column), max(right, column + 1))
      (top, bottom) = (min(top, row), row + 1)
    }
  }

  if left < right { Bounds { left, top, right, bottom } } else { none }
}

spec fn touches_every_side(field: Field, frame: Bounds) -> Bool {
  (any row in 0..field.height { field.is_ink(frame.left, row) })
    and (any row in 0..field.height { field.is_ink(frame.right - 1, row) })
    and (any column in 0..field.width { field.is_ink(column, frame.top) })
    and (any column in 0..field.width { field.is_ink(column, frame.bottom - 1) })
}
