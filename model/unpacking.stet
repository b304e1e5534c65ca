// What any bytes unpack to, and how they end, as the claims mean it. It's only for proofs.
//
// It's written from the description in format.stet, and shares no code or constant with the
// package. It takes the whole stream at once, so it knows nothing of pieces or buffers.

import crc { crc32_of, crc32_shows_change }
import ./bits { bits_in, bits_of, bytes_join, number_of, number_reads_back }

// Returns the width of the code that follows this many phrases since the last reset.
pub spec fn width_after(phrases: Int) -> Int {
  if phrases <= 254 { 9 } else { 10 }
}

// Entry n is phrase n plus the first byte of phrase n + 1. If there's no such phrase yet, it's the
// one that is being read, which starts as phrase n does.
pub spec fn entry(phrases: [List<u8>], n: Int) -> [u8] {
  require 0 <= n < phrases.size

  phrases[n] + [phrases[min(n + 1, phrases.size - 1)].first() else 0]
}

// Whether the code stands for a phrase, after these ones since the last reset.
pub spec fn is_phrase_code(code: Int, phrases: [List<u8>]) -> Bool {
  0 <= code < 256 or (258 <= code < 258 + phrases.size and entry(phrases, code - 258).size <= 256)
}

pub spec fn phrase_for(code: Int, phrases: [List<u8>]) -> [u8] {
  require 0 <= code < 256 or 258 <= code < 258 + phrases.size

  if code < 256 { [u8(code)] } else { entry(phrases, code - 258) }
}

pub spec type Stop = end_code | impossible_code

// How many bytes of the design came before a reset code, and the bit at which that code ends.
pub spec data ResetCode { position: Int, end: Int }

pub spec data Unpacker {
  // These are the ones since the last reset.
  phrases: List<List<u8>> = [],
  output: List<u8> = [],
  bits_read: Int = 0,
  resets: List<ResetCode> = [],
  stop: Stop? = none,
}

pub spec fn Unpacker.width(self) -> Int { width_after(@phrases.size) }

pub spec fn Unpacker.after_code(self, code: Int) -> Unpacker {
  next = Unpacker { ..self, bits_read: @bits_read + @width() }
  reset = ResetCode { position: @output.size, end: next.bits_read }
  if code == 256 {
    return Unpacker { ..next, phrases: [], resets: @resets + [reset] }
  }

  if code == 257 { return Unpacker { ..next, stop: :end_code } }
  if not is_phrase_code(code, @phrases) { return Unpacker { ..next, stop: :impossible_code } }

  phrase = phrase_for(code, @phrases)
  Unpacker { ..next, phrases: @phrases + [phrase], output: @output + phrase }
}

// Reads on through the stream's bits, until a code stops it or there's no whole code left.
pub spec fn Unpacker.read(self, bits: [Bool]) -> Unpacker {
  require @bits_read >= 0
  decreases bits.size - @bits_read
  claim @bits_read <= result.bits_read <= max(@bits_read, bits.size)
  claim @output.is_prefix_of(result.output) and @resets.is_prefix_of(result.resets)
  claim every n in @resets.size..result.resets.size { 0 <= result.resets[n].end <= bits.size }

  end = @bits_read + @width()
  if @stop is not none or end > bits.size { return self }
  @after_code(number_of(bits[@bits_read..end])).read(bits)
}

pub spec fn after_bits(bits: [Bool]) -> Unpacker { Unpacker {}.read(bits) }

// Returns all that can be unpacked from the stream.
pub spec fn unpacked(stream: [u8]) -> [u8] { after_bits(bits_in(stream)).output }

// Returns the four bytes that have to follow these packed ones.
pub spec fn checksum_for(bytes: [u8]) -> [u8] { crc32_of(0, bytes).le_bytes() }

// Each offset is that of the byte in which the problem shows.
pub spec type Ending =
  | complete
  | ended_early
  | impossible_code(offset: Int)
  | wrong_checksum(offset: Int)
  | trailing(offset: Int)
  // Only a stream that's resumed can end so.
  | too_short(size: Int)

pub spec fn ending(stream: [u8]) -> Ending {
  unpacker = after_bits(bits_in(stream))
  stop = unpacker.stop else return :ended_early
  size = (unpacker.bits_read + 7) / 8
  match stop {
    :impossible_code => :impossible_code(size - 1)
    :end_code if stream.size < size + 4 => :ended_early
    :end_code if stream[size..size + 4] != checksum_for(stream[..size]) => :wrong_checksum(size + 3)
    :end_code if stream.size > size + 4 => :trailing(size + 4)
    :end_code => :complete
  }
}

// More bits change nothing about the codes before them.
pub proof fn reading_resumes(unpacker: Unpacker, bits: [Bool], more: [Bool]) {
  require unpacker.bits_read >= 0
  claim unpacker.read(bits + more) == unpacker.read(bits).read(bits + more)
  decreases bits.size - unpacker.bits_read

  end = unpacker.bits_read + unpacker.width()
  if unpacker.stop is none and end <= bits.size {
    reading_resumes(unpacker.after_code(number_of(bits[unpacker.bits_read..end])), bits, more)
  }
}

pub proof fn reads_code(bits: [Bool], code: Int) {
  spec before = after_bits(bits)

  require before.stop is none, before.bits_read == bits.size, 0 <= code < 1 << before.width()

  claim after_bits(bits + bits_of(u64(code), before.width())) == before.after_code(code)

  more = bits_of(u64(code), before.width())
  reading_resumes(Unpacker {}, bits, more)
  number_reads_back(u64(code), before.width())
  prove before.read(bits + more) == before.after_code(code).read(bits + more)
}

pub proof fn ignores_rest(bits: [Bool], rest: [Bool]) {
  spec before = after_bits(bits)

  require before.stop is not none or (before.bits_read == bits.size and rest.size < before.width())

  claim after_bits(bits + rest) == before

  reading_resumes(Unpacker {}, bits, rest)
}

// Cut a whole stream short anywhere, and it has ended early. What it does give is a start of the
// design.
pub proof fn a_cut_stream_ends_early(stream: [u8], size: Int) {
  require ending(stream) is :complete, 0 <= size < stream.size
  claim ending(stream[..size]) is :ended_early
  claim unpacked(stream[..size]).is_prefix_of(unpacked(stream))

  bytes_join(stream[..size], stream[size..])
  reading_resumes(Unpacker {}, bits_in(stream[..size]), bits_in(stream[size..]))
}

// Change any one byte of a whole stream, and it's no longer whole. The codes may well end somewhere
// else, but then the stream is too short or too long for them.
pub proof fn a_changed_stream_is_damaged(stream: [u8], at: Int, byte: u8) {
  require ending(stream) is :complete, 0 <= at < stream.size, byte != stream[at]
  claim ending(stream.with_item_at(at, byte)) is not :complete

  size = stream.size - 4
  if at < size { crc32_shows_change(0, stream[..size], at, byte) }
}
