// A place where a decoder can take up a stream: its start, or just after a reset code.
//
// The dictionary is empty there, so little else is needed to go on. It's stored in 26 bytes, with
// each number's lowest byte first:
//
//   0 to 7      position
//   8 to 15     offset
//   16 to 19    checksum
//   20          bit_count
//   21          bits
//   22 to 25    the CRC-32 of the bytes above

import ./checksum { Checksum }
import ./model/bits { bits_of }
import ./model/resuming { Mark }

pub const bookmark_size = 26
const fields_size = 22

// No stream gets this far. A forged bookmark that did could make a decoder's counts overflow.
const count_limit = 1 << 62

pub type BookmarkError = bad_bookmark | before_bookmark

BookmarkError is Shown {
  fn text(self) -> Text {
    match self {
      :bad_bookmark => "these bytes aren't a stored bookmark"
      :before_bookmark => "the position is before the bookmark's"
    }
  }
}

pub type Bookmark {
  // How many bytes of the design come before it.
  pub readonly position: Int,
  // Where to give the stream from. That's the byte after the one in which the reset code ends.
  pub readonly offset: Int,
  // The CRC-32 of the stream's bytes before `offset`.
  internal readonly checksum: u32,
  // The bits that follow the reset code in its last byte. They start the next code.
  internal readonly bit_count: u8,
  internal readonly bits: u8,
} where position >= 0 and offset >= 0 and bit_count < 8 and bits < 1 << bit_count

Bookmark is Equal

// Returns it as the model has it.
internal spec fn Bookmark.mark(self) -> Mark {
  Mark {
    position: @position,
    offset: @offset,
    checksum: @checksum,
    bits: bits_of(@bits, @bit_count),
  }
}

// Returns the bookmark that every stream has, at its start.
pub fn Bookmark.start() -> Bookmark {
  claim result.mark() == Mark {}

  Bookmark { position: 0, offset: 0, checksum: 0, bit_count: 0, bits: 0 }
}

internal inline fn Bookmark.new(
  position: Int,
  offset: Int,
  checksum: u32,
  bit_count: u8,
  bits: u8,
) -> Bookmark {
  proved require position >= 0, offset >= 0, bit_count < 8, bits < 1 << bit_count

  Bookmark { position, offset, checksum, bit_count, bits }
}

pub fn Bookmark.to_bytes(self) -> [u8; bookmark_size] {
  claim never allocates
  claim never panics

  var stored = [u8(0); bookmark_size]
  stored.store_le64(0, u64(@position))
  stored.store_le64(8, u64(@offset))
  stored.store_le32(16, @checksum)
  (stored[20], stored[21]) = (@bit_count, @bits)
  stored.store_le32(fields_size, checksum_of(stored[..fields_size]))
  stored
}

// Fails for the wrong size, for blank memory and for bytes that have been damaged.
pub fn Bookmark.from_bytes(stored: [u8]) -> Bookmark fails BookmarkError {
  claim never allocates
  claim never panics

  if stored.size != bookmark_size { fail :bad_bookmark }
  if stored.load_le32(fields_size) != checksum_of(stored[..fields_size]) { fail :bad_bookmark }

  (position, offset) = (stored.load_le64(0), stored.load_le64(8))
  (bit_count, bits) = (stored[20], stored[21])
  if position >= count_limit or offset >= count_limit { fail :bad_bookmark }
  if bit_count >= 8 or bits >= 1 << bit_count { fail :bad_bookmark }
  Bookmark(Int(position), Int(offset), stored.load_le32(16), bit_count, bits)
}

fn checksum_of(bytes: [u8]) -> u32 {
  var checksum = Checksum()
  checksum.add(bytes)
  checksum.value
}
