// How alike two silhouettes are. Each is centered on its middle and scaled to the same area. Their
// likeness is then the ink that they share, as a percentage of the ink that either one has.
import json { Json }
import ../shape/field { Field }

part proofs/likeness

pub const stamp_side = 64
const cell_count = stamp_side * stamp_side
const cells_per_word = 32

// A silhouette is scaled to cover about this many cells, which leaves room for wings and tails.
const inked_cells = 520.0

// A silhouette at the standard size and place, with two words for each row.
pub data Stamp { words: [u32; 128] }
pub Stamp is Json

pub type Percent = Int where 0 <= it <= 100

// Returns none if the field has no ink.
pub fn Stamp.of_field(field: Field) -> Stamp? {
  (area, middle_x, middle_y) = try weigh(field)
  scale = (area / inked_cells).sqrt()
  var stamp = Stamp { words: [0; 128] }
  for row in 0..stamp_side {
    field_row = sample_place(row, middle_y, scale)
    for column in 0..stamp_side {
      if field.is_ink(sample_place(column, middle_x, scale), field_row) {
        stamp.words[2 * row + column / cells_per_word] |= u32(1) << (column % cells_per_word)
      }
    }
  }

  stamp
}

fn sample_place(cell: Int, middle: F64, scale: F64) -> Int {
  (middle + (F64(cell - stamp_side / 2) + 0.5) * scale).round().to_int_clamped(-1, 1_000_000)
}

// The area of the ink, and the column and row on which it balances.
fn weigh(field: Field) -> (F64, F64, F64)? {
  var area = 0, column_sum = 0, row_sum = 0
  for row in 0..field.height {
    for column in 0..field.width {
      if not field.is_ink(column, row) { continue }
      area += 1
      column_sum += column
      row_sum += row
    }
  }

  if area == 0 { return none }
  (F64(area), F64(column_sum) / F64(area), F64(row_sum) / F64(area))
}

pub fn Stamp.is_ink(self, column: Int, row: Int) -> Bool {
  claim if 0 <= column < stamp_side and 0 <= row < stamp_side {
    result == has_ink(self, row * stamp_side + column)
  }

  (@words[2 * row + column / cells_per_word] >> (column % cells_per_word)) & 1 == 1
}

// All of a thin outline can fall off the grid.
pub fn Stamp.is_blank(self) -> Bool { @words.all(word => word == 0) }

pub fn Stamp.mirrored(self) -> Stamp {
  claim every row in 0..stamp_side {
    every column in 0..stamp_side {
      has_ink(result, row * stamp_side + column)
        == has_ink(self, row * stamp_side + stamp_side - 1 - column)
    }
  }

  var mirror = Stamp { words: [0; 128] }
  for i in 0..@words.size { mirror.words[i] = @words[i ^ 1].reverse_bits() }
  proof reversed_words_mirror_the_rows(self, mirror)
  mirror
}

// The grid's cells are numbered row by row.
spec fn has_ink(stamp: Stamp, cell: Int) -> Bool {
  0 <= cell < cell_count and has_bit32(stamp.words[cell / 32], cell % 32)
}

// These count among the first `cells` of the grid.
spec fn ink_in_both(first: Stamp, second: Stamp, cells: Int) -> Int {
  range_list(0, cells).count(cell => has_ink(first, cell) and has_ink(second, cell))
}

spec fn ink_in_either(first: Stamp, second: Stamp, cells: Int) -> Int {
  range_list(0, cells).count(cell => has_ink(first, cell) or has_ink(second, cell))
}

// The measure itself, counted one cell at a time. Two blank stamps are the same shape.
pub spec fn percent_shared(first: Stamp, second: Stamp) -> Int {
  opaque

  either = ink_in_either(first, second, cell_count)
  if either == 0 { 100 } else { 100 * ink_in_both(first, second, cell_count) / either }
}

// Whether the shapes agree on at least nine cells of ink for each one that they differ in.
pub spec fn is_near_copy(first: Stamp, second: Stamp) -> Bool {
  opaque

  both = ink_in_both(first, second, cell_count)
  both >= 9 * (ink_in_either(first, second, cell_count) - both)
}

// Compares the stamps as they lie, and rounds down.
pub fn overlap(first: Stamp, second: Stamp) -> Percent {
  claim result == percent_shared(first, second)
  claim if first == second { result == 100 }
  claim if is_near_copy(first, second) { result >= 90 }

  var shared = 0, unshared = 0
  for i in 0..first.words.size {
    invariant shared == ink_in_both(first, second, 32 * i)
    invariant shared + unshared == ink_in_either(first, second, 32 * i)

    proof word_counts_its_cells(first, second, i)
    shared += (first.words[i] & second.words[i]).count_ones()
    unshared += (first.words[i] ^ second.words[i]).count_ones()
  }

  if unshared == 0 { 100 } else { 100 * shared / (shared + unshared) }
}

// A character can face either way in a game, so turning round doesn't make a shape new.
pub fn likeness(shape: Stamp, other: Stamp) -> Percent {
  claim result == max(percent_shared(shape, other), percent_shared(shape, other.mirrored()))
  claim if shape == other or shape == other.mirrored() { result == 100 }

  max(overlap(shape, other), overlap(shape, other.mirrored()))
}
