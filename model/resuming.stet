// A stream's bookmarks, and what comes of starting at one, as the claims mean it. It's only for
// proofs, and shares no code or constant with the package.

import crc { crc32_of }
import ./bits { bits_in, bytes_join }
import ./unpacking { Ending, ResetCode, Unpacker, after_bits, ending, reading_resumes, unpacked }

// A bookmark, which may be forged. With its defaults, it's a stream's start.
pub spec data Mark { position: Int = 0, offset: Int = 0, checksum: u32 = 0, bits: List<Bool> = [] }
  where bits.size < 8

// `rest` is always what's given from the mark's offset on.
pub spec fn Mark.bits_with(self, rest: [u8]) -> [Bool] { @bits + bits_in(rest) }
pub spec fn Mark.read(self, rest: [u8]) -> Unpacker { after_bits(@bits_with(rest)) }

// Returns how many bytes of the rest it takes to reach this bit.
pub spec fn Mark.bytes_to(self, bit: Int) -> Int { (bit - @bits.size + 7) / 8 }

// Returns the bookmark of a reset code in the rest.
pub spec fn Mark.at(self, rest: [u8], reset: ResetCode) -> Mark {
  if not (0 <= reset.end <= @bits_with(rest).size) { return self }

  size = @bytes_to(reset.end)
  Mark {
    position: @position + reset.position,
    offset: @offset + size,
    checksum: crc32_of(@checksum, rest[..size]),
    bits: @bits_with(rest)[reset.end..@bits.size + 8 * size],
  }
}

// Returns the bookmark of the last reset in the rest, or else this one.
pub spec fn Mark.last_in(self, rest: [u8]) -> Mark {
  reset = @read(rest).resets.last() else return self
  @at(rest, reset)
}

// Returns the bookmarks of any bytes, up to their end or their first damage.
pub spec fn marks_of(stream: [u8]) -> [Mark] {
  [Mark {}] + after_bits(bits_in(stream)).resets.map(reset => Mark {}.at(stream, reset))
}

// Where a decoder starts: a bookmark, and the position that it delivers from.
pub spec data Start { mark: Mark = Mark {}, position: Int = 0 } where position >= mark.position

pub spec fn from_position(design: [u8], position: Int) -> [u8] {
  require position >= 0

  design[min(position, design.size)..]
}

pub spec fn Start.unpacked(self, rest: [u8]) -> [u8] {
  from_position(@mark.read(rest).output, @position - @mark.position)
}

pub spec fn Start.ending(self, rest: [u8]) -> Ending {
  unpacker = @mark.read(rest)
  stop = unpacker.stop else return :ended_early
  size = @mark.bytes_to(unpacker.bits_read)
  design_size = @mark.position + unpacker.output.size
  match stop {
    :impossible_code => :impossible_code(@mark.offset + size - 1)
    :end_code if rest.size < size + 4 => :ended_early
    :end_code if rest[size..size + 4] != crc32_of(@mark.checksum, rest[..size]).le_bytes() =>
      :wrong_checksum(@mark.offset + size + 3)
    :end_code if design_size < @position => :too_short(design_size)
    :end_code if rest.size > size + 4 => :trailing(@mark.offset + size + 4)
    :end_code => :complete
  }
}

// How resuming at the position should end, in terms of unpacking the whole stream.
pub spec fn ending_at(stream: [u8], position: Int) -> Ending {
  size = unpacked(stream).size
  if size < position and ending(stream) is :complete | :trailing(_) { return :too_short(size) }
  ending(stream)
}

// A decoder that isn't resumed reads the whole stream.
pub proof fn starts_at_the_start(stream: [u8]) {
  claim Start {}.unpacked(stream) == unpacked(stream) and Start {}.ending(stream) == ending(stream)
  claim marks_of(stream).last() == Mark {}.last_in(stream)
}

// What comes later can't take back any output, or mend any error but an early end. And there's no
// bookmark after the codes have stopped.
pub proof fn more_undoes_nothing(start: Start, rest: [u8], more: [u8]) {
  claim start.unpacked(rest).is_prefix_of(start.unpacked(rest + more))
  claim if start.ending(rest) is not (:complete | :ended_early) {
    start.ending(rest + more) == start.ending(rest)
      and start.unpacked(rest + more) == start.unpacked(rest)
  }

  claim if start.ending(rest) is not :ended_early {
    start.mark.last_in(rest + more) == start.mark.last_in(rest)
  }

  bytes_join(rest, more)
  prove start.mark.bits_with(rest + more) == start.mark.bits_with(rest) + bits_in(more)
  reading_resumes(Unpacker {}, start.mark.bits_with(rest), bits_in(more))
}

// More bytes don't change a bookmark.
pub proof fn mark_stays(mark: Mark, rest: [u8], more: [u8], reset: ResetCode) {
  require 0 <= reset.end <= mark.bits_with(rest).size
  claim mark.at(rest + more, reset) == mark.at(rest, reset)
}
