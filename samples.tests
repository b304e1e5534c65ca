// Inputs that take the coder through all of its states.

import random
import ./demo/designs

pub type Piece =
  | design(seed: u8, size: PieceSize)
  | noise(seed: u8, size: PieceSize)
  | few_values(seed: u8, size: PieceSize)
  | run(byte: u8, size: PieceSize)

// Even one piece can fill the dictionary.
pub type PieceSize = Int where 0 <= it <= 3000
pub type Sample = List<Piece> where it.size <= 4

// The size of a caller's piece of input, or of its buffer.
pub type Cut = Int where 1 <= it <= 40

pub fn bytes_of(sample: [Piece]) -> List<u8> {
  sample.flat_map(piece => match piece {
    :design(seed, size) => designs.made_up(seed, size)
    :noise(seed, size) => noise(seed, size)
    :few_values(seed, size) => noise(seed, size).map(byte => byte % 3)
    :run(byte, size) => List.filled(size, byte)
  })
}

pub fn noise(seed: Int, size: Size) -> List<u8> {
  var rng = random.new(seed)
  rng.bytes(size)
}
