// Numbers and streams as lists of bits, lowest first. It's only for proofs.

// Returns the lowest `count` bits of the word.
pub spec fn bits_of(word: u64, count: Int) -> [Bool] {
  opaque

  claim result.size == max(count, 0)
  claim every i in 0..count { result[i] == has_bit(word, i) }

  range_list(0, count).map(i => has_bit(word, i))
}

pub spec fn bits_in(bytes: [u8]) -> [Bool] {
  opaque

  claim result.size == 8 * bytes.size
  claim every i in 0..8 * bytes.size { result[i] == has_bit(bytes[i / 8], i % 8) }

  range_list(0, 8 * bytes.size).map(i => has_bit(bytes[i / 8], i % 8))
}

pub spec fn number_of(bits: [Bool]) -> Int {
  claim 0 <= result < 1 << bits.size

  if bits.size == 0 { 0 } else { Int(bits[0]) + 2 * number_of(bits[1..]) }
}

pub proof fn number_reads_back(word: u64, count: Int) {
  require 0 <= count < 64, word < 1 << count
  claim number_of(bits_of(word, count)) == word
  decreases count

  if count > 0 {
    word_splits(word, 1, count - 1)
    number_reads_back(word >> 1, count - 1)
  }
}

pub proof fn word_splits(word: u64, low: Int, high: Int) {
  require 0 <= low < 64, 0 <= high, low + high <= 64
  claim bits_of(word, low + high) == bits_of(word, low) + bits_of(word >> low, high)
}

pub proof fn words_join(low: u64, low_count: Int, high: u64, high_count: Int) {
  require 0 <= low_count < 64, 0 <= high_count, low_count + high_count < 64
  require low < 1 << low_count, high < 1 << high_count

  spec word = low | (high <<% low_count)

  claim bits_of(word, low_count + high_count) == bits_of(low, low_count) + bits_of(high, high_count)
  claim word < 1 << (low_count + high_count)

  prove word >> low_count == high
}

pub proof fn bytes_join(first: [u8], second: [u8]) {
  claim bits_in(first + second) == bits_in(first) + bits_in(second)
}

pub proof fn same_bits_are_same_bytes(a: [u8], b: [u8]) {
  require bits_in(a) == bits_in(b)
  claim a == b

  prove every at in 0..a.size { a[at] == b[at] } by {
    prove every i in 0..8 { has_bit(a[at], i) == has_bit(b[at], i) }
  }
}
