// The CRC-32 of zip and PNG, for bytes that come in pieces.
//
// std's `crc.crc32` can take 5 KB of stack, which is more than a whole encoder may. The tables here
// are constants, and take no working memory.

import crc { crc32_of, crc32_of_concatenation }
import hint

pub type Checksum { pub readonly value: u32, pub readonly covered: ProofOnly<List<u8>> }
  claim @value == crc32_of(0, @covered)

pub fn Checksum.new() -> Checksum {
  claim result.covered == []

  Checksum { value: 0, covered: proof_only([]) }
}

pub inline fn Checksum.add(edit self, bytes: [u8]) {
  claim @covered == old @covered + bytes

  proof crc32_of_concatenation(0, @covered, bytes)
  if bytes.size > 0 { @value = ~register_after(~@value, bytes) }
  @covered = proof_only(@covered + bytes)
}

const polynomial: u32 = 0xedb8_8320

// It takes eight bytes at a step where it can, since their lookups don't wait for each other.
fn register_after(start: u32, bytes: [u8]) -> u32 {
  hint.no_inline()  // Otherwise it makes its callers' frames larger.
  var register = start, at: Size = 0
  while at + 8 <= bytes.size {
    (first, second) = (bytes.load_le32(at), bytes.load_le32(at + 4))
    register = word_effect(register ^ first, 4) ^ word_effect(second, 0)
    at += 8
  }

  while at < bytes.size {
    register = (register >> 8) ^ byte_effects[0][u8.wrap(register) ^ bytes[at]]
    at += 1
  }

  register
}

// What four bytes leave in an empty register, once `later` zero bytes have followed them.
inline fn word_effect(word: u32, later: Int) -> u32 {
  require 0 <= later <= 4

  byte_effects[later + 3][u8.wrap(word)]
    ^ byte_effects[later + 2][u8.wrap(word >> 8)]
    ^ byte_effects[later + 1][u8.wrap(word >> 16)]
    ^ byte_effects[later][u8.wrap(word >> 24)]
}

// The same for one byte, by `later` and then by the byte.
const byte_effects = make_byte_effects()

fn make_byte_effects() -> [[u32; 256]; 8] {
  var effects = [[u32(0); 256]; 8]
  for later in 0..8 {
    for byte in 0..256 { effects[later][byte] = shifted(u32(byte), 8 * (later + 1)) }
  }

  effects
}

fn shifted(start: u32, bits: Size) -> u32 {
  var register = start
  for _ in 0..bits {
    register = (register >> 1) ^ (if register & 1 == 1 { polynomial } else { 0 })
  }

  register
}
