// Inputs that take the coder through all of its states.

import crc
import random
import ./demo/designs
import ./plain

pub type Piece =
  | design(seed: u8, size: PieceSize)
  | noise(seed: u8, size: PieceSize)
  | few_values(seed: u8, size: PieceSize)
  | run(byte: u8, size: PieceSize)

// Even one piece can fill the dictionary.
pub type PieceSize = Int where 0 <= it <= 3000
pub type Sample = List<Piece> where it.size <= 4

// The size of a caller's piece of input, or of its buffer.
pub type Cut = Int where 1 <= it <= 40

pub fn bytes_of(sample: [Piece]) -> List<u8> {
  sample.flat_map(piece => match piece {
    :design(seed, size) => designs.made_up(seed, size)
    :noise(seed, size) => noise(seed, size)
    :few_values(seed, size) => noise(seed, size).map(byte => byte % 3)
    :run(byte, size) => List.filled(size, byte)
  })
}

pub fn noise(seed: Int, size: Size) -> List<u8> {
  var rng = random.new(seed)
  rng.bytes(size)
}

// A design with changes of color, and with bytes that only look like them. A piece of odd size puts
// all that follows out of step.
pub type Colorful = List<Patch> where it.size <= 10
pub type Patch = stitches(Piece) | changes(Cut) | command(u8) | lookalikes(seed: u8, size: u8)

pub fn colorful_bytes(patches: [Patch]) -> List<u8> {
  patches.flat_map(patch => match patch {
    :stitches(piece) => bytes_of([piece])
    :changes(count) => [u8(0x80), 3].repeat(count % 4 + 1)
    :command(byte) => [0x80, byte % 5]
    :lookalikes(seed, size) => noise(seed, size).map(byte => [u8(0x80), 0x80, 3, 2][byte % 4])
  })
}

// Like a Cut, but it may also be longer than any phrase.
pub type WideCut = tiny(Cut) | wide(Cut)

pub fn WideCut.size(self) -> Size {
  match self {
    :tiny(cut) => cut
    :wide(cut) => 17 * cut
  }
}

// An input that reaches the longest phrase. It sews more and more of a motif, each time from its
// start, and then sews it a few more times, stopping near that limit or anywhere.
pub data Climb { motif: Motif, repeats: Repeats }

// A byte in the wrong place wouldn't show in a run of one byte, but only such a run uses each entry
// as soon as it's made.
pub type Motif = one_byte(u8) | every_byte(seed: u8)
pub type Repeat = near_limit(Cut) | anywhere(u8)
pub type Repeats = List<Repeat> where it.size <= 8

pub fn Climb.bytes(self) -> List<u8> {
  motif = match @motif {
    :one_byte(byte) => List.filled(512, byte)
    :every_byte(seed) => {
      var rng = random.new(seed), bytes = List.filled_by(256, i => u8(i))
      rng.shuffle(edit bytes[1..])
      bytes.repeat(2)
    }
  }

  last_sizes = @repeats.map(repeat => match repeat {
    :near_limit(cut) => 252 + cut % 6
    :anywhere(size) => Int(size)
  })

  // A two-byte entry that ended in the motif's first byte would put the climb out of step. The
  // first three bytes keep whatever came before from making one.
  sizes = List.filled_by(256, i => i + 1) + [256, 256] + last_sizes
  [1, 1, 1] + sizes.flat_map(size => copy motif[..size])
}

// A stream that resets as often as it likes, and may then be damaged.
pub data Journey { sample: Sample, period: Period, harm: Harm }

pub type Period = short(Cut) | long(u16)
pub type Harm = unharmed | flipped(bit: u16) | cut_short(size: u16) | trailing(u8)

pub fn Journey.stream(self) -> List<u8> {
  period = match @period {
    :short(phrases) => phrases
    :long(phrases) => Int(phrases) % 1000 + 1
  }

  @harm.done_to(
    plain.to_stream(plain.to_codes(bytes_of(@sample), lengths => lengths.size == period))
  )
}

pub fn Harm.done_to(self, take stream: List<u8>) -> List<u8> {
  match self {
    :unharmed => {}
    :flipped(bit) => stream[Int(bit) / 8 % stream.size] ^= u8(1) << (bit % 8)
    :cut_short(size) => stream.truncate(Int(size) % stream.size)
    :trailing(byte) => stream.push(byte)
  }

  stream
}

// It unpacks to ABABCCCDE, with a reset after ABAB and another after CCC.
pub const two_resets: [u8] = [
  0x41, 0x84, 0x08, 0x04, 0x38, 0x44, 0x20, 0x40, 0x22, 0x45, 0x02, 0x02, 0xf8, 0x05, 0x71, 0x40,
]

// It unpacks to A, with two resets before that and one after.
pub const idle_resets: [u8] = [0x00, 0x01, 0x06, 0x01, 0x18, 0x10, 0xc5, 0x35, 0xa7, 0x37]

// It unpacks to AAAAAAAB, and the reset before the B ends on a byte's last bit.
pub const flush_reset: [u8] = [
  0x41, 0x82, 0x04, 0x09, 0x12, 0x24, 0x48, 0x10, 0x80, 0x42, 0x02, 0x02, 0xee, 0x7f, 0x2e, 0x9e,
]

pub fn long_zigzag() -> List<u8> { [u8(0x28), 0x03, 0xd8, 0x03].repeat(1_000_000) }

// Returns a stored bookmark with any fields at all, and the right CRC for them.
pub fn forged(position: u64, offset: u64, checksum: u32, bit_count: u8, bits: u8) -> List<u8> {
  var stored = List<u8>()
  stored.put_le64(position)
  stored.put_le64(offset)
  stored.put_le32(checksum)
  stored.extend([bit_count, bits])
  stored.put_le32(crc.crc32(0, stored))
  stored
}
