// Why the tables give what std's definition does, which takes one bit at a time.

part of checksum

// Returns the register after the first `count` bytes.
spec fn fed(start: u32, bytes: [u8], count: Int) -> u32 {
  require count <= bytes.size

  Crc.register_after(start, polynomial, bytes, count)
}

spec fn after_zeros(register: u32, bytes: Int) -> u32 {
  Crc.shift_bits(register, polynomial, 8 * bytes)
}

spec fn byte_of(block: u64, at: Int) -> u8 {
  require 0 <= at < 8

  u8.wrap(block >> (8 * at))
}

// What a block's first `count` bytes leave in a register that was zero.
spec fn effect_of(block: u64, count: Int) -> u32 {
  require count <= 8

  if count <= 0 { return 0 }
  after_zeros(effect_of(block, count - 1) ^ u32(byte_of(block, count - 1)), 1)
}

// The register can be mixed into the next block. Any of it that isn't reached just moves down.
proof fn feeds_block(start: u32, bytes: [u8], at: Int, count: Int) {
  require 0 <= at <= bytes.size - 8, 0 <= count <= 8

  spec register = fed(start, bytes, at)
  spec block = bytes.load_le64(at) ^ u64(register)

  claim fed(start, bytes, at + count)
    == effect_of(block, count) ^ without_low_bytes(register, count)

  decreases count

  if count > 0 {
    rest = without_low_bytes(register, count - 1)
    feeds_block(start, bytes, at, count - 1)
    prove byte_of(block, count - 1) == bytes[at + count - 1] ^ u8.wrap(rest)
    prove rest >> 8 == without_low_bytes(register, count)
    feeds_byte(effect_of(block, count - 1), rest, bytes[at + count - 1])
  }
}

proof fn feeds_byte(effect: u32, rest: u32, byte: u8) {
  claim after_zeros(effect ^ rest ^ u32(byte), 1)
    == after_zeros(effect ^ u32(byte ^ u8.wrap(rest)), 1) ^ (rest >> 8)
}

proof fn zeros_have_no_effect(block: u64, zeros: Int, count: Int) {
  require 0 <= zeros < 8, 0 <= count <= 8
  claim effect_of(block <<% (8 * zeros), count) == effect_of(block, count - zeros)
  decreases count

  if count > 0 {
    zeros_have_no_effect(block, zeros, count - 1)
    shift_bits_zero(polynomial, 8)
    prove byte_of(block <<% (8 * zeros), count - 1)
      == if count > zeros { byte_of(block, count - zeros - 1) } else { 0 }
  }
}
