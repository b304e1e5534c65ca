// Turns a packed stream back into its bytes, in whatever pieces it arrives.

import ./format { Code, Progress, Width, code_width, end_code, max_length, reset_code }
import ./phrases { Phrases }

// Each offset counts from the start of the stream, and is that of the byte where the damage shows.
pub type Damaged = ended_early | impossible_code(offset: Int) | trailing_bytes(offset: Int)

Damaged is Shown {
  fn text(self) -> Text {
    match self {
      :ended_early => "the packed stream ends early"
      :impossible_code(offset) => "the packed stream has an impossible code at byte {offset}"
      :trailing_bytes(offset) => "there's more data after the packed stream, at byte {offset}"
    }
  }
}

type HeldSize = Int where 0 <= it <= max_length
type Stage = reading | finished | hit_impossible_code

pub type Decoder {
  phrases: Phrases,
  reader: CodeReader,
  // A phrase that didn't fit in the caller's output. The last `held_size` bytes are still owed.
  held: [u8; max_length],
  held_size: HeldSize,
  stage: Stage,
}
  // No whole code is left waiting, so nothing is read ahead.
  claim @reader.bit_count < code_width(@phrases.count())

pub fn Decoder.new() -> Decoder {
  claim never allocates

  Decoder {
    phrases: Phrases(),
    reader: CodeReader {},
    held: [0; max_length],
    held_size: 0,
    stage: :reading,
  }
}

// Unpacks the whole piece, and passes `send` the bytes, at most a buffer at a time. If `send`
// fails, the stream can't be continued.
pub fn Decoder.push<E>(edit self, piece: [u8], edit buffer: [u8], send: fn([u8]) fails E)
    fails E | Damaged {
  require buffer.size > 0

  var at: Size = 0
  loop {
    decreases (piece.size - at, @held_size)

    progress = @unpack_some(piece[at..], edit buffer)
    if progress.consumed == 0 and progress.written == 0 { return }
    if progress.written > 0 { send(buffer[..progress.written]) }
    at += progress.consumed
  }
}

// Unpacks until the input runs out, the output is full or the stream ends, and never reads past
// that end. Call it again with the input that's left, until it neither consumes nor writes.
//
// All that comes before an impossible code is delivered first, by calls that succeed. Every call
// after those fails.
pub fn Decoder.unpack_some(edit self, input: [u8], edit output: [u8]) -> Progress fails Damaged {
  claim never allocates
  claim terminates
  claim if succeeds {
    result.consumed <= input.size and result.written <= output.size
  }

  // It fails only for damage, and never gets past an impossible code.
  claim fails == (old @stage is :hit_impossible_code or (old @is_finished() and input.size > 0))
  claim if fails { @stage == old @stage }

  // It never stalls, and it can't write forever without input.
  claim if succeeds and input.size > 0 and output.size > 0 { result.consumed + result.written > 0 }
  claim if succeeds and result.consumed == 0 { @held_size == old @held_size - result.written }

  if @stage is :hit_impossible_code { fail :impossible_code(@reader.offset - 1) }
  if @stage is :finished and input.size > 0 { fail :trailing_bytes(@reader.offset) }

  var consumed: Size = 0, written = @release_held(edit output)
  while @held_size == 0 and @stage is :reading {
    decreases input.size - consumed

    code = @reader.read(input, edit consumed, code_width(@phrases.count())) else break
    if @phrases.has(code) and @phrases.expand(code, edit @held) is some(length) {
      @held_size = length
      written += @release_held(edit output[written..])
    } else if code == reset_code {
      @phrases.clear()
    } else {
      @stage = if code == end_code { :finished } else { :hit_impossible_code }
    }
  }

  Progress { consumed, written }
}

// Whether the end of the stream has been read, and everything before it has been delivered.
pub fn Decoder.is_finished(self) -> Bool { @stage is :finished }

// Call this when there's no more input. It fails unless the stream was whole.
pub fn Decoder.finish(self) fails Damaged {
  claim succeeds == @is_finished()

  match @stage {
    :finished => {}
    :reading => fail :ended_early
    :hit_impossible_code => fail :impossible_code(@reader.offset - 1)
  }
}

fn Decoder.release_held(edit self, edit output: [u8]) -> Size {
  size = min(@held_size, output.size)
  start = max_length - @held_size
  output[..size].copy_from(@held[start..start + size])
  @held_size -= size
  size
}

// Holds the bits that have been read but not yet used, and the number of bytes read so far.
type CodeReader { bits: u32 = 0, bit_count: Int = 0, offset: Int = 0 }
  claim 0 <= @bit_count <= 9 and @offset >= 0

// Reads the next code from `input[at..]`, or returns none after keeping all that there was of it.
fn CodeReader.read(edit self, input: [u8], edit at: Size, width: Width) -> Code? {
  require at <= input.size
  proved require @bit_count < width
  claim old at <= at <= input.size
  claim @bit_count == old @bit_count + 8 * (at - old at) - if result is none { 0 } else { width }
  claim if result is none { at == input.size and @bit_count < width } else { @bit_count < 8 }

  while @bit_count < width {
    if at == input.size { return none }
    @bits |= u32(input[at]) << @bit_count
    @bit_count += 8
    @offset += 1
    at += 1
  }

  code = Int(@bits) & ((1 << width) - 1)
  @bits >>= width
  @bit_count -= width
  code
}
