// Generated inputs that take the coder through all of its states.

import random
import ./demo/designs
import ./harming { Harm }
import ./known { change }
import ./plain

pub type Piece =
  | design(seed: u8, size: PieceSize)
  | noise(seed: u8, size: PieceSize)
  | few_values(seed: u8, size: PieceSize)
  | run(byte: u8, size: PieceSize)

// Even one piece can fill the dictionary.
pub type PieceSize = Int where 0 <= it <= 3000
pub type Sample = List<Piece> where it.size <= 4

// The size of a caller's piece of input, or of its buffer.
pub type Cut = Int where 1 <= it <= 40

pub fn bytes_of(sample: [Piece]) -> List<u8> {
  sample.flat_map(piece => match piece {
    :design(seed, size) => designs.made_up(seed, size)
    :noise(seed, size) => noise(seed, size)
    :few_values(seed, size) => noise(seed, size).map(byte => byte % 3)
    :run(byte, size) => List.filled(size, byte)
  })
}

pub fn noise(seed: Int, size: Size) -> List<u8> {
  var rng = random.new(seed)
  rng.bytes(size)
}

// No pair of bytes comes twice before the dictionary is full, so each byte is a phrase.
pub fn unrepeated(size: Size) -> List<u8> {
  List.filled_by(size, i => u8.wrap(i * (2 * (i / 256) + 1)))
}

// A design with changes of color, and with bytes that only look like them. A piece of odd size puts
// all that follows out of step.
pub type Colorful = List<Patch> where it.size <= 10
pub type Patch = stitches(Piece) | changes(Cut) | command(u8) | lookalikes(seed: u8, size: u8)

pub fn colorful_bytes(patches: [Patch]) -> List<u8> {
  patches.flat_map(patch => match patch {
    :stitches(piece) => bytes_of([piece])
    :changes(count) => change.repeat(count % 4 + 1)
    :command(byte) => [0x80, byte % 5]
    :lookalikes(seed, size) => noise(seed, size).map(byte => [u8(0x80), 0x80, 3, 2][byte % 4])
  })
}

// Like a Cut, but it may also be longer than any phrase.
pub type WideCut = tiny(Cut) | wide(Cut)

pub fn WideCut.size(self) -> Size {
  match self {
    :tiny(cut) => cut
    :wide(cut) => 17 * cut
  }
}

// An input that reaches the longest phrase. It sews more and more of a motif, each time from its
// start, and then sews it a few more times, stopping near that limit or anywhere.
pub data Climb { motif: Motif, repeats: Repeats }

// A byte in the wrong place wouldn't show in a run of one byte, but only such a run uses each entry
// as soon as it's made.
pub type Motif = one_byte(u8) | every_byte(seed: u8)
pub type Repeat = near_limit(Cut) | anywhere(u8)
pub type Repeats = List<Repeat> where it.size <= 8

pub fn Climb.bytes(self) -> List<u8> {
  motif = match @motif {
    :one_byte(byte) => List.filled(512, byte)
    :every_byte(seed) => {
      var rng = random.new(seed), bytes = List.filled_by(256, i => u8(i))
      rng.shuffle(edit bytes[1..])
      bytes.repeat(2)
    }
  }

  last_sizes = @repeats.map(repeat => match repeat {
    :near_limit(cut) => 252 + cut % 6
    :anywhere(size) => Int(size)
  })

  // A two-byte entry that ended in the motif's first byte would put the climb out of step. The
  // first three bytes keep whatever came before from making one.
  sizes = List.filled_by(256, i => i + 1) + [256, 256] + last_sizes
  [1, 1, 1] + sizes.flat_map(size => copy motif[..size])
}

// A stream that resets as often as it likes, and may then be damaged.
pub data Journey { sample: Sample, period: Period, harm: Harm }

pub type Period = short(Cut) | long(u16)

pub fn Journey.stream(self) -> List<u8> {
  period = match @period {
    :short(phrases) => phrases
    :long(phrases) => Int(phrases) % 1000 + 1
  }

  @harm.done_to(
    plain.to_stream(plain.to_codes(bytes_of(@sample), lengths => lengths.size == period))
  )
}
