// The lemmas that bit_line's proofs use.

part of bit_line

proof fn masks_keep_bits(word: u32, bit: Bit) {
  claim every other in 0..32 {
    has_bit32(word & bits_above(bit), other) == (has_bit32(word, other) and other > bit)
  }

  claim every other in 0..32 {
    has_bit32(word & bits_below(bit), other) == (has_bit32(word, other) and other < bit)
  }
}

proof fn ends_of_bits(word: u32) {
  spec lowest = word.trailing_zeros()
  spec highest = last_bit - word.leading_zeros()
  claim word == 0 or (has_bit32(word, lowest) and has_bit32(word, highest))
  claim every bit in 0..32 {
    if has_bit32(word, bit) { word != 0 and lowest <= bit <= highest }
  }
}

// How many of the bits below this one are set. It may be outside the word.
spec fn ones_below(word: u32, bit: Int) -> Int {
  if bit <= 0 {
    0
  } else if bit > last_bit {
    word.count_ones()
  } else {
    (word & bits_below(bit)).count_ones()
  }
}

proof fn one_more_bit(word: u32, bit: Int) {
  claim ones_below(word, bit + 1) == ones_below(word, bit) + Int(has_bit32(word, bit))

  if 0 <= bit < 32 {
    prove ones_below(word, bit + 1) == ones_below(word, bit) + Int(has_bit32(word, bit)) by {
      cases bit
    }
  }
}

proof fn ones_between(word: u32, low: Bit, high: Bit) {
  claim (word & bits_above(low) & bits_below(high)).count_ones()
    == if low < high { ones_below(word, high) - ones_below(word, low + 1) } else { 0 }
}

// Counting bits is the same as stepping through the cells.
proof fn ones_are_cells(line: BitLine, low: Int, high: Int) {
  require low <= high
  decreases high - low
  claim count_in(at => line.tag(at), low, high)
    == ones_below(line.occupied(), high - line.center + center_bit)
      - ones_below(line.occupied(), low - line.center + center_bit)

  if low < high {
    ones_are_cells(line, low, high - 1)
    one_more_bit(line.occupied(), high - 1 - line.center + center_bit)
  }
}
