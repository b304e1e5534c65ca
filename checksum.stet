// The CRC-32 of zip and PNG, for bytes that come in pieces.
//
// std's `crc.crc32` can take 5 KB of stack, which is more than a whole encoder may. So only the
// claims use std, for its definition. The tables here are constants, and take no working memory.

part proofs/checksum

import crc { Crc, crc32_of, crc32_of_concatenation, shift_bits_zero }

pub type Checksum {
  pub readonly value: u32,
  pub readonly start: ProofOnly<u32>,
  pub readonly covered: ProofOnly<List<u8>>,
}
  claim @value == crc32_of(@start, @covered)

// To carry on after some earlier bytes, pass their checksum.
pub fn Checksum.new(start: u32 = 0) -> Checksum {
  claim result.start == start and result.covered == []

  Checksum { value: start, start: proof_only(start), covered: proof_only([]) }
}

pub inline fn Checksum.add(edit self, bytes: [u8]) {
  claim @start == old @start and @covered == old @covered + bytes

  // A CRC can be carried on from the value that the earlier bytes gave.
  proof crc32_of_concatenation(@start, @covered, bytes)
  if bytes.size > 0 { @value = ~register_after(~@value, bytes) }
  @covered = proof_only(@covered + bytes)
}

const polynomial: u32 = 0xedb8_8320

// It takes blocks of eight bytes where it can, since their lookups don't wait for each other.
fn register_after(start: u32, bytes: [u8]) -> u32 {
  claim result == fed(start, bytes, bytes.size)

  if bytes.size < 8 { return register_after_few(start, bytes) }

  // Any odd bytes make the first block, behind zeros that have no effect. A loop over them would
  // usually be mispredicted.
  var at = (bytes.size - 1) % 8 + 1
  first = (bytes.load_le64(0) ^ u64(start)) <<% (8 * (8 - at))
  var register = block_effect(first) ^ without_low_bytes(start, at)
  proof feeds_block(start, bytes, 0, at)
  proof zeros_have_no_effect(bytes.load_le64(0) ^ u64(start), 8 - at, 8)
  while at <= bytes.size - 8 {
    invariant 0 < at <= bytes.size and (bytes.size - at) % 8 == 0
    invariant register == fed(start, bytes, at)

    proof feeds_block(start, bytes, at, 8)
    register = block_effect(bytes.load_le64(at) ^ u64(register))
    at += 8
  }

  register
}

inline fn register_after_few(start: u32, bytes: [u8]) -> u32 {
  claim result == fed(start, bytes, bytes.size)

  var register = start
  for at, byte in bytes {
    invariant register == fed(start, bytes, at)

    register = (register >> 8) ^ byte_effects[0][u8.wrap(register) ^ byte]
  }

  register
}

inline fn without_low_bytes(word: u32, count: Size) -> u32 { u32(u64(word) >> (8 * min(count, 4))) }

// What eight bytes, lowest first, leave in a register that was zero.
inline fn block_effect(block: u64) -> u32 {
  claim result == effect_of(block, 8)

  var effect: u32 = 0
  for at in 0..8 {
    invariant effect == after_zeros(effect_of(block, at), 8 - at)

    effect ^= byte_effects[7 - at][u8.wrap(block >> (8 * at))]
  }

  effect
}

// `byte_effects[later][byte]` is the same for one byte, with `later` zero bytes after it.
const byte_effects = make_byte_effects()

fn make_byte_effects() -> [[u32; 256]; 8] {
  claim every later in 0..8 {
    every byte in 0..256 { result[later][byte] == after_zeros(u32(byte), later + 1) }
  }

  var effects = [[u32(0); 256]; 8]
  for later in 0..8 {
    for byte in 0..256 { effects[later][byte] = shifted(u32(byte), 8 * (later + 1)) }
  }

  effects
}

fn shifted(start: u32, bits: Size) -> u32 {
  claim result == Crc.shift_bits(start, polynomial, bits)

  var register = start
  for _ in 0..bits {
    register = (register >> 1) ^ (if register & 1 == 1 { polynomial } else { 0 })
  }

  register
}
