// A place where a decoder can take up a stream: its start, or just after a reset code.
//
// The dictionary is empty there, so little else is needed to go on. It's stored in 26 bytes, with
// each number's lowest byte first:
//
//   0 to 7      position
//   8 to 15     offset
//   16 to 19    checksum
//   20          bit_count
//   21          bits
//   22 to 25    the CRC-32 of the bytes above

import crc { crc32_of, crc32_shows_change }
import ./checksum { Checksum }
import ./model/bits { bits_of }
import ./model/resuming { Mark }

pub const bookmark_size = 26
const fields_size = 22

// No stream gets this far. A forged bookmark that did could make a decoder's counts overflow.
const count_limit = 1 << 62

pub type BookmarkError = bad_bookmark | before_bookmark

BookmarkError is Shown {
  fn text(self) -> Text {
    match self {
      :bad_bookmark => "these bytes aren't a stored bookmark"
      :before_bookmark => "the position is before the bookmark's"
    }
  }
}

pub type Bookmark {
  // How many bytes of the design come before it.
  pub readonly position: Int,
  // Where to give the stream from. That's the byte after the one in which the reset code ends.
  pub readonly offset: Int,
  // The CRC-32 of the stream's bytes before `offset`.
  internal readonly checksum: u32,
  // The bits that follow the reset code in its last byte. They start the next code.
  internal readonly bit_count: u8,
  internal readonly bits: u8,
} where position >= 0 and offset >= 0 and bit_count < 8 and bits < 1 << bit_count

Bookmark is Equal

// Returns it as the model has it.
internal spec fn Bookmark.mark(self) -> Mark {
  Mark {
    position: @position,
    offset: @offset,
    checksum: @checksum,
    bits: bits_of(@bits, @bit_count),
  }
}

// Returns the bookmark that every stream has, at its start.
pub fn Bookmark.start() -> Bookmark {
  claim result.mark() == Mark {}

  Bookmark { position: 0, offset: 0, checksum: 0, bit_count: 0, bits: 0 }
}

internal inline fn Bookmark.new(
  position: Int,
  offset: Int,
  checksum: u32,
  bit_count: u8,
  bits: u8,
) -> Bookmark {
  proved require position >= 0, offset >= 0, bit_count < 8, bits < 1 << bit_count

  Bookmark { position, offset, checksum, bit_count, bits }
}

// Whether these bytes are its stored form.
internal spec fn Bookmark.is_stored_as(self, stored: [u8]) -> Bool {
  stored.size == 26
    and stored.load_le64(0) == @position
    and stored.load_le64(8) == @offset
    and stored.load_le32(16) == @checksum
    and stored[20] == @bit_count
    and stored[21] == @bits
    and stored.load_le32(22) == crc32_of(0, stored[..22])
}

pub fn Bookmark.to_bytes(self) -> [u8; bookmark_size] {
  claim never allocates
  claim never panics
  claim @is_stored_as(result)

  var stored = [u8(0); bookmark_size]
  stored.store_le64(0, u64(@position))
  stored.store_le64(8, u64(@offset))
  stored.store_le32(16, @checksum)
  (stored[20], stored[21]) = (@bit_count, @bits)
  stored.store_le32(fields_size, checksum_of(stored[..fields_size]))
  stored
}

// Fails for the wrong size, for blank memory and for bytes that have been damaged.
pub fn Bookmark.from_bytes(stored: [u8]) -> Bookmark fails BookmarkError {
  claim never allocates
  claim never panics
  claim terminates
  claim if succeeds {
    result.is_stored_as(stored) and result.position < 1 << 62 and result.offset < 1 << 62
  } else {
    fails :bad_bookmark
  }

  claim every bookmark: Bookmark {
    if bookmark.is_stored_as(stored) and bookmark.position < 1 << 62 and bookmark.offset < 1 << 62 {
      succeeds and result == bookmark
    }
  }

  if stored.size != bookmark_size { fail :bad_bookmark }
  if stored.load_le32(fields_size) != checksum_of(stored[..fields_size]) { fail :bad_bookmark }

  (position, offset) = (stored.load_le64(0), stored.load_le64(8))
  (bit_count, bits) = (stored[20], stored[21])
  if position >= count_limit or offset >= count_limit { fail :bad_bookmark }
  if bit_count >= 8 or bits >= 1 << bit_count { fail :bad_bookmark }
  Bookmark(Int(position), Int(offset), stored.load_le32(16), bit_count, bits)
}

fn checksum_of(bytes: [u8]) -> u32 {
  claim result == crc32_of(0, bytes)

  var checksum = Checksum()
  checksum.add(bytes)
  checksum.value
}

// Change any one byte of a stored bookmark, and its CRC is wrong.
internal proof fn a_changed_bookmark_is_damaged(
  bookmark: Bookmark,
  stored: [u8],
  at: Int,
  byte: u8,
) {
  spec changed = stored.with_item_at(at, byte)

  require bookmark.is_stored_as(stored), 0 <= at < stored.size, byte != stored[at]

  claim changed.load_le32(22) != crc32_of(0, changed[..22])

  if at < 22 { crc32_shows_change(0, stored[..22], at, byte) }
}
