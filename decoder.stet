// Turns a packed stream back into its bytes, in whatever pieces it arrives.

import ./format {
  Code, Progress, Width, code_width, end_code, max_length, narrow_codes, reset_code,
}
import ./phrases { Phrases, max_short_length }

// Each offset counts from the start of the stream, and is that of the byte where the damage shows.
pub type Damaged = ended_early | impossible_code(offset: Int) | trailing_bytes(offset: Int)

Damaged is Shown {
  fn text(self) -> Text {
    match self {
      :ended_early => "the packed stream ends early"
      :impossible_code(offset) => "the packed stream has an impossible code at byte {offset}"
      :trailing_bytes(offset) => "there's more data after the packed stream, at byte {offset}"
    }
  }
}

type Stage = reading | finished | hit_impossible_code

pub type Decoder { phrases: Phrases, reader: CodeReader, held: Held, stage: Stage }
  // No whole code is left waiting, so nothing is read ahead.
  claim @reader.bit_count < code_width(@phrases.count())

pub fn Decoder.new() -> Decoder {
  claim never allocates

  Decoder { phrases: Phrases(), reader: CodeReader {}, held: Held {}, stage: :reading }
}

// Unpacks the whole piece, and passes `send` the bytes, at most a buffer at a time. If `send`
// fails, the stream can't be continued.
pub fn Decoder.push<E>(edit self, piece: [u8], edit buffer: [u8], send: fn([u8]) fails E)
    fails E | Damaged {
  require buffer.size > 0

  var at: Size = 0
  loop {
    decreases (piece.size - at, @held.size())

    progress = @unpack_some(piece[at..], edit buffer)
    if progress.consumed == 0 and progress.written == 0 { return }
    if progress.written > 0 { send(buffer[..progress.written]) }
    at += progress.consumed
  }
}

// Unpacks until the input runs out, the output is full or the stream ends, and never reads past
// that end. Call it again with the input that's left, until it neither consumes nor writes.
//
// All that comes before an impossible code is delivered first, by calls that succeed. Every call
// after those fails.
pub fn Decoder.unpack_some(edit self, input: [u8], edit output: [u8]) -> Progress fails Damaged {
  claim never allocates
  claim terminates
  claim if succeeds {
    result.consumed <= input.size and result.written <= output.size
  }

  // It fails only for damage, and never gets past an impossible code.
  claim fails == (old @stage is :hit_impossible_code or (old @is_finished() and input.size > 0))
  claim if fails { @stage == old @stage }

  // It never stalls, and it can't write forever without input.
  claim if succeeds and input.size > 0 and output.size > 0 { result.consumed + result.written > 0 }
  claim if succeeds and result.consumed == 0 { @held.size() == (old @held).size() - result.written }

  if @stage is :hit_impossible_code { fail :impossible_code(@reader.offset - 1) }
  if @stage is :finished and input.size > 0 { fail :trailing_bytes(@reader.offset) }

  var consumed: Size = 0, written: Size = 0
  loop {
    invariant if consumed == 0 {
      written == 0 and @held.size() == (old @held).size() and @stage == old @stage
    }

    decreases input.size - consumed

    run_size = @unpack_run(input[consumed..], output.size - written)
    consumed += run_size
    written += @held.release(edit output[written..])
    if @held.size() > 0 or @stage is not :reading { break }
    if run_size > 0 { continue }

    code = @reader.read(input, edit consumed, code_width(@phrases.count())) else break
    @unpack_code(code)
  }

  Progress { consumed, written }
}

// Whether the end of the stream has been read, and everything before it has been delivered.
pub fn Decoder.is_finished(self) -> Bool { @stage is :finished }

// Call this when there's no more input. It fails unless the stream was whole.
pub fn Decoder.finish(self) fails Damaged {
  claim succeeds == @is_finished()

  match @stage {
    :finished => {}
    :reading => fail :ended_early
    :hit_impossible_code => fail :impossible_code(@reader.offset - 1)
  }
}

// Handles any one code.
fn Decoder.unpack_code(edit self, code: Code) {
  proved require @reader.bit_count < 8

  if code == reset_code {
    @phrases.clear()
  } else if code == end_code {
    @stage = :finished
  } else if @phrases.expand(code, edit @held.bytes[..max_length]) is some(length) {
    (@held.start, @held.end) = (u16(max_length - length), max_length)
  } else {
    @stage = :hit_impossible_code
  }
}

// Unpacks the codes of short phrases, until it holds more than `room` bytes or has no more space,
// and returns how much input that took. It leaves any other code, and the input's last few bytes,
// to `unpack_code`. Being `simd` gets it the processor's newer shift instructions.
simd fn Decoder.unpack_run(edit self, input: [u8], room: Size) -> Size {
  claim result <= input.size and @stage == old @stage
  claim if result == 0 { @held.size() == (old @held).size() }

  if @stage is not :reading or input.size < 4 or @held.size() > min(room, overrun) { return 0 }

  @held.move_to_front()
  limit = min(Int(@held.start) + room, max_length)
  width = code_width(@phrases.count())
  mask = (1 << width) - 1

  // These count bits from the start of the input. A run ends where the codes widen.
  var at = -Int(@reader.bit_count), end = 8 * (input.size - 3)
  if width == 9 { end = min(end, at + 9 * (narrow_codes - @phrases.count())) }

  var bits = (input.load_le32(0) <<% @reader.bit_count) | @reader.bits
  var filled: HeldOffset = @held.end
  loop {
    invariant at > 0 or (at == -@reader.bit_count and filled == @held.end)
    decreases end - at

    filled += @phrases.expand_short(Int(bits) & mask, edit @held.bytes[filled..]) else break
    at += width
    if at >= end or filled > limit { break }
    bits = input.load_le32(at / 8) >> (at % 8)
  }

  @held.end = u16(filled)
  if at > 0 { @reader.skip_to(input, at) } else { 0 }
}

// A run may go on for one short phrase after it has filled `max_length` bytes.
const overrun = max_short_length

type HeldOffset = Int where 0 <= it <= max_length + overrun

// Phrases are written here, and then copied out. The caller is still owed `bytes[start..end]`.
type Held {
  bytes: [u8; max_length + overrun] = [0; max_length + overrun],
  start: u16 = 0,
  end: u16 = 0,
} where start <= end <= max_length + overrun

fn Held.size(self) -> Size { @end - @start }

// Writes as many bytes as fit, and returns how many that was.
fn Held.release(edit self, edit output: [u8]) -> Size {
  size = min(@size(), output.size)
  output[..size].copy_from(@bytes[@start..Int(@start) + size])
  @start += u16(size)
  size
}

// A copy of a fixed size has no branch to mispredict.
inline fn Held.move_to_front(edit self) {
  require @size() <= overrun

  from = min(@start, max_length)
  @bytes.copy_items(from, 0, overrun)
  (@start, @end) = (@start - from, @end - from)
}

// Holds the bits that have been read but not yet used, and the number of bytes read so far.
type CodeReader { bits: u32 = 0, bit_count: i32 = 0, offset: Int = 0 } where 0 <= bit_count <= 9
  claim @offset >= 0

// Reads the next code from `input[at..]`, or returns none after keeping all that there was of it.
fn CodeReader.read(edit self, input: [u8], edit at: Size, width: Width) -> Code? {
  require at <= input.size
  proved require @bit_count < width
  claim old at <= at <= input.size
  claim @bit_count == old @bit_count + 8 * (at - old at) - if result is none { 0 } else { width }
  claim if result is none { at == input.size and @bit_count < width } else { @bit_count < 8 }

  while @bit_count < width {
    if at == input.size { return none }
    @bits |= u32(input[at]) << @bit_count
    @bit_count += 8
    @offset += 1
    at += 1
  }

  code = Int(@bits) & ((1 << width) - 1)
  @bits >>= width
  @bit_count -= i32(width)
  code
}

// Moves on to a bit of the input, as if all the codes before it had been read. Returns how many
// bytes that takes.
inline fn CodeReader.skip_to(edit self, input: [u8], position: Size) -> Size {
  require 0 < position <= 8 * input.size

  size = (position + 7) / 8
  @bit_count = i32(8 * size - position)
  @bits = u32(input[size - 1]) >> (8 - @bit_count)
  @offset = @offset.checked_add(size) else panic("no stream has 2^63 bytes")
  size
}
