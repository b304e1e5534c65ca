// Ways for tests to damage a stream or a stored bookmark.

import crc

// Bits are counted from the lowest of the first byte.
pub fn with_bit_flipped(take bytes: List<u8>, bit: Size) -> List<u8> {
  bytes[bit / 8] ^= u8(1) << (bit % 8)
  bytes
}

// In a stream that starts with a zigzag, this bit changes how long a phrase is.
pub fn with_noise(take stream: List<u8>) -> List<u8> { with_bit_flipped(stream, 8 * 109) }

// Generated damage, which fits a stream of any size.
pub type Harm = unharmed | flipped(bit: u16) | cut_short(size: u16) | trailing(u8)

pub fn Harm.done_to(self, take stream: List<u8>) -> List<u8> {
  match self {
    :unharmed => stream
    :flipped(bit) => with_bit_flipped(stream, Int(bit) % (8 * stream.size))
    :cut_short(size) => copy stream[..Int(size) % stream.size]
    :trailing(byte) => stream + [byte]
  }
}

// Returns a stored bookmark with any fields at all, and the right CRC for them.
pub fn forged(position: u64, offset: u64, checksum: u32, bit_count: u8, bits: u8) -> List<u8> {
  var stored = List<u8>()
  stored.put_le64(position)
  stored.put_le64(offset)
  stored.put_le32(checksum)
  stored.extend([bit_count, bits])
  stored.put_le32(crc.crc32(0, stored))
  stored
}
