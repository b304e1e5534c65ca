// Fixed designs, and streams that were worked by hand, which several files of tests use.

import ./stitchpack { pack }

// A change of color.
pub const change: [u8] = [0x80, 0x03]

// Returns this many pairs of steps, each to the right and back.
pub fn zigzag(count: Size) -> List<u8> { [u8(0x28), 0x03, 0xd8, 0x03].repeat(count) }

// Its stream has five resets.
pub fn long_zigzag() -> List<u8> { zigzag(1_000_000) }

pub fn two_colors() -> List<u8> { zigzag(1000) + change + zigzag(1000) }

// It has 406 bytes, and the second color's bookmark is at position 4,000 and offset 201.
pub fn two_colors_marked() -> List<u8> { pack(two_colors(), marked_colors: true) }

// It unpacks to ABABCCCDE, with a reset after ABAB and another after CCC.
pub const two_resets: [u8] = [
  0x41, 0x84, 0x08, 0x04, 0x38, 0x44, 0x20, 0x40, 0x22, 0x45, 0x02, 0x02, 0xf8, 0x05, 0x71, 0x40,
]

// It unpacks to A, with two resets before that and one after.
pub const idle_resets: [u8] = [0x00, 0x01, 0x06, 0x01, 0x18, 0x10, 0xc5, 0x35, 0xa7, 0x37]

// It unpacks to AAAAAAAB, and the reset before the B ends on a byte's last bit.
pub const flush_reset: [u8] = [
  0x41, 0x82, 0x04, 0x09, 0x12, 0x24, 0x48, 0x10, 0x80, 0x42, 0x02, 0x02, 0xee, 0x7f, 0x2e, 0x9e,
]
