// Ties the words that the code works on to the cells that the claims count.
part of likeness

spec fn ones_below(word: u32, bits: Int) -> Int {
  decreases max(bits, 0)

  if bits <= 0 { 0 } else { ones_below(word, bits - 1) + Int(has_bit32(word, bits - 1)) }
}

proof fn bits_count_their_cells(first: Stamp, second: Stamp, i: Int, bits: Int) {
  require 0 <= i < 128, 0 <= bits <= 32

  spec shared = ones_below(first.words[i] & second.words[i], bits)
  spec unshared = ones_below(first.words[i] ^ second.words[i], bits)
  claim ink_in_both(first, second, 32 * i + bits) == ink_in_both(first, second, 32 * i) + shared
  claim ink_in_either(first, second, 32 * i + bits)
    == ink_in_either(first, second, 32 * i) + shared + unshared

  decreases bits

  if bits > 0 {
    bits_count_their_cells(first, second, i, bits - 1)
    bit_is_compared(first.words[i], second.words[i], bits - 1)
  }
}

proof fn bit_is_compared(first: u32, second: u32, bit: Int) {
  require 0 <= bit < 32
  claim has_bit32(first & second, bit) == (has_bit32(first, bit) and has_bit32(second, bit))
  claim has_bit32(first ^ second, bit) == (has_bit32(first, bit) != has_bit32(second, bit))
}

proof fn word_counts_its_cells(first: Stamp, second: Stamp, i: Int) {
  require 0 <= i < 128

  spec shared = (first.words[i] & second.words[i]).count_ones()
  spec unshared = (first.words[i] ^ second.words[i]).count_ones()
  claim ink_in_both(first, second, 32 * (i + 1)) == ink_in_both(first, second, 32 * i) + shared
  claim ink_in_either(first, second, 32 * (i + 1))
    == ink_in_either(first, second, 32 * i) + shared + unshared

  bits_count_their_cells(first, second, i, 32)
}

proof fn cell_is_mirrored(stamp: Stamp, mirror: Stamp, column: Int, row: Int) {
  require every i in 0..128 { mirror.words[i] == stamp.words[i ^ 1].reverse_bits() }
  require 0 <= column < 64, 0 <= row < 64
  claim has_ink(mirror, row * 64 + column) == has_ink(stamp, row * 64 + 63 - column)

  word = 2 * row + column / 32
  prove word ^ 1 == 2 * row + 1 - column / 32
  prove mirror.words[word] == stamp.words[word ^ 1].reverse_bits()
}

proof fn reversed_words_mirror_the_rows(stamp: Stamp, mirror: Stamp) {
  require every i in 0..128 { mirror.words[i] == stamp.words[i ^ 1].reverse_bits() }
  claim every row in 0..64 {
    every column in 0..64 {
      has_ink(mirror, row * 64 + column) == has_ink(stamp, row * 64 + 63 - column)
    }
  } by {
    cell_is_mirrored(stamp, mirror, column, row)
  }
}
