// A place where a decoder can take up a stream: its start, or just after a reset code.
//
// The dictionary is empty there, so little else is needed to go on.

pub type Bookmark {
  // How many bytes of the design come before it.
  pub readonly position: Int,
  // Where to give the stream from. That's the byte after the one in which the reset code ends.
  pub readonly offset: Int,
  // The CRC-32 of the stream's bytes before `offset`.
  internal readonly checksum: u32,
  // The bits that follow the reset code in its last byte. They start the next code.
  internal readonly bit_count: u8,
  internal readonly bits: u8,
} where position >= 0 and offset >= 0 and bit_count < 8 and bits < 1 << bit_count

Bookmark is Equal

// Returns the bookmark that every stream has, at its start.
pub fn Bookmark.start() -> Bookmark {
  Bookmark { position: 0, offset: 0, checksum: 0, bit_count: 0, bits: 0 }
}

internal inline fn Bookmark.new(
  position: Int,
  offset: Int,
  checksum: u32,
  bit_count: u8,
  bits: u8,
) -> Bookmark {
  proved require position >= 0, offset >= 0, bit_count < 8, bits < 1 << bit_count

  Bookmark { position, offset, checksum, bit_count, bits }
}
