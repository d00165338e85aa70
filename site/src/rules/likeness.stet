// How alike two silhouettes are. Each is centered on its middle and scaled to the same area. Their
// likeness is then the ink that they share, as a percentage of the ink that either one has.
import json { Json }
import ../shape/field { Field }

pub const stamp_side = 64
const cells_per_word = 32

// A silhouette is scaled to cover about this many cells, which leaves room for wings and tails.
const inked_cells = 520.0

// A silhouette at the standard size and place, with two words for each row.
pub data Stamp { words: [u32; 128] }
pub Stamp is Json

pub type Percent = Int where 0 <= it <= 100

// Returns none if the field has no ink.
pub fn Stamp.of_field(field: Field) -> Stamp? {
  (area, middle_x, middle_y) = try weigh(field)
  scale = (area / inked_cells).sqrt()
  var stamp = Stamp { words: [0; 128] }
  for row in 0..stamp_side {
    field_row = sample_place(row, middle_y, scale)
    for column in 0..stamp_side {
      if field.is_ink(sample_place(column, middle_x, scale), field_row) {
        stamp.words[2 * row + column / cells_per_word] |= u32(1) << (column % cells_per_word)
      }
    }
  }

  stamp
}

fn sample_place(cell: Int, middle: F64, scale: F64) -> Int {
  (middle + (F64(cell - stamp_side / 2) + 0.5) * scale).round().to_int_clamped(-1, 1_000_000)
}

// The area of the ink, and the column and row on which it balances.
fn weigh(field: Field) -> (F64, F64, F64)? {
  var area = 0, column_sum = 0, row_sum = 0
  for row in 0..field.height {
    for column in 0..field.width {
      if not field.is_ink(column, row) { continue }
      area += 1
      column_sum += column
      row_sum += row
    }
  }

  if area == 0 { return none }
  (F64(area), F64(column_sum) / F64(area), F64(row_sum) / F64(area))
}

pub fn Stamp.is_ink(self, column: Int, row: Int) -> Bool {
  (@words[2 * row + column / cells_per_word] >> (column % cells_per_word)) & 1 == 1
}

// All of a thin outline can fall off the grid.
pub fn Stamp.is_blank(self) -> Bool { @words.all(word => word == 0) }

pub fn Stamp.mirrored(self) -> Stamp {
  var mirror = Stamp { words: [0; 128] }
  for i in 0..@words.size { mirror.words[i] = @words[i ^ 1].reverse_bits() }
  mirror
}

// Compares the stamps as they lie, and rounds down.
pub fn overlap(first: Stamp, second: Stamp) -> Percent {
  claim if first == second { result == 100 }

  var shared = 0, unshared = 0
  for i in 0..first.words.size {
    shared += (first.words[i] & second.words[i]).count_ones()
    unshared += (first.words[i] ^ second.words[i]).count_ones()
  }

  if unshared == 0 { 100 } else { 100 * shared / (shared + unshared) }
}

// A character can face either way in a game, so turning round doesn't make a shape new.
pub fn likeness(shape: Stamp, other: Stamp) -> Percent {
  claim if shape == other or shape == other.mirrored() { result == 100 }

  max(overlap(shape, other), overlap(shape, other.mirrored()))
}
