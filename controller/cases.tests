// Designs and streams for the controllers' tests.

import stitchpack { pack }

pub const change: [u8] = [0x80, 0x03]

pub fn zigzag(count: Size) -> List<u8> { [u8(0x28), 0x03, 0xd8, 0x03].repeat(count) }

pub fn two_colors() -> List<u8> { zigzag(1000) + change + zigzag(1000) }
pub fn clean_stream() -> List<u8> { pack(two_colors(), marked_colors: true) }

// In a stream that starts with a zigzag, this bit changes how long a phrase is.
pub fn with_noise(take stream: List<u8>) -> List<u8> {
  stream[109] ^= 1
  stream
}
