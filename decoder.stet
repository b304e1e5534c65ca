// Turns a packed stream back into its bytes, in whatever pieces it arrives.

part proofs/decoder

import crc { crc32_of }
import ./bookmark { Bookmark, BookmarkError }
import ./checksum { Checksum }
import ./format {
  Code, Progress, Width, checksum_size, code_width, end_code, max_length, narrow_codes, reset_code,
}
import ./model/bits { bits_in, bits_of, bytes_join }
import ./model/resuming { Mark, Start, mark_stays, more_undoes_nothing }
import ./model/unpacking { Ending, ResetCode, after_bits, ending, ignores_rest, reads_code }
import ./outlet { Outlet }
import ./phrases { Phrases, max_short_length }

// Each offset counts from the start of the stream, and is that of the byte where the damage shows.
pub type Damaged =
  | ended_early
  | impossible_code(offset: Int)
  | trailing_bytes(offset: Int)
  | wrong_checksum(offset: Int)
  // The checksum matched, but the design has only this many bytes, and ends before the position
  // that the decoder was to resume at.
  | too_short(size: Int)

Damaged is Shown {
  fn text(self) -> Text {
    match self {
      :ended_early => "the packed stream ends early"
      :impossible_code(offset) => "the packed stream has an impossible code at byte {offset}"
      :trailing_bytes(offset) => "there's more data after the packed stream, at byte {offset}"
      :wrong_checksum(offset) => "the packed stream's checksum is wrong, at byte {offset}"
      :too_short(size) => "the design ends before that position, since its size is {size}"
    }
  }
}

// Whether it's the first thing that's wrong with the stream.
pub spec fn is_damage_in(stream: [u8], damage: Damaged) -> Bool {
  ending(stream) == damage.ending()
}

internal spec fn Damaged.ending(self) -> Ending {
  match self {
    :ended_early => :ended_early
    :impossible_code(offset) => :impossible_code(offset)
    :trailing_bytes(offset) => :trailing(offset)
    :wrong_checksum(offset) => :wrong_checksum(offset)
    :too_short(size) => :too_short(size)
  }
}

type Stage = reading | ended | hit_impossible_code

pub type Decoder {
  codes: CodeDecoder,
  checksum: Checksum,
  // What the checksum was at the end of `codes.last_reset`.
  checksum_at_reset: u32,
  trailer: Trailer = Trailer {},
  outlet: Outlet = Outlet(),
  // Where it started, and all that its calls have consumed and written.
  internal readonly start: ProofOnly<Start>,
  pub readonly received: ProofOnly<List<u8>> = proof_only([]),
  pub readonly delivered: ProofOnly<List<u8>> = proof_only([]),
}
  // The checksum covers all the bytes of the codes, and the trailer follows them.
  claim @delivered == @codes.delivered and @checksum.covered == @codes.received
  claim @received == @codes.received + @trailer.arrived()
  claim @trailer.size == 0 or @codes.stage is :ended
  claim @start == @codes.start and @checksum.start == @start.mark.checksum
  claim @checksum_at_reset == crc32_of(@checksum.start, @codes.last_reset.received)
  claim if @codes.is_skipping() { @codes.held.size() == 0 }

// Reads the stream's codes, and their padding.
type CodeDecoder {
  phrases: Phrases,
  reader: CodeReader,
  last_reset: Reset,
  // The design's position at the first held byte, and at the first byte that isn't skipped.
  position: Count,
  first_wanted: Count,
  held: Held,
  stage: Stage,
  start: ProofOnly<Start>,
  // All that its calls have consumed, skipped and written, and the bits of the whole codes in that
  // input.
  received: ProofOnly<List<u8>> = proof_only([]),
  skipped: ProofOnly<List<u8>> = proof_only([]),
  delivered: ProofOnly<List<u8>> = proof_only([]),
  used: ProofOnly<List<Bool>> = proof_only([]),
}
  // No whole code is left waiting, so nothing is read ahead.
  claim @reader.bit_count < code_width(@phrases.count())
  claim if @stage is not :reading { @reader.bit_count < 8 and @held.size() == 0 }
  // It has got just as far as the model does with those bytes.
  claim @reader.offset == @start.mark.offset + @received.size
  claim @start.mark.bits_with(@received) == @used + @reader.waiting()
  claim is_state_after(
    @used,
    @phrases.seen,
    @skipped + @delivered + @held.owed(),
    @last_reset.codes,
    @stage,
  )
  claim @last_reset.received.is_prefix_of(@received) and @last_reset.follows(@start.mark)
  claim @last_reset.position <= @position
  // It skips just the bytes before its position.
  claim @first_wanted == @start.position
  claim @position == @start.mark.position + @skipped.size + @delivered.size
  claim @start.mark.position + @skipped.size == min(@position, @first_wanted)

// The design's position at a reset code, and the reader just after that code.
type Reset {
  position: Count,
  reader: CodeReader,
  // The input and the reset codes up to there.
  received: ProofOnly<List<u8>> = proof_only([]),
  codes: ProofOnly<List<ResetCode>> = proof_only([]),
} where reader.bit_count < 8

type Count = Int where it >= 0

pub fn Decoder.new() -> Decoder {
  claim never allocates
  claim result.start == Start {} and result.received == [] and result.delivered == []

  Decoder.starting_at(Bookmark.start(), 0)
}

// Returns a decoder that delivers the design from `position` on, which may be within a step. Give
// it the stream from the bookmark's offset on.
//
// It never reads the bytes before that, so it can finish on a stream that's damaged there.
pub fn Decoder.resume(bookmark: Bookmark, position: Int) -> Decoder fails BookmarkError {
  claim never allocates
  claim never panics
  claim if position < bookmark.position { fails :before_bookmark } else { succeeds }
  claim if succeeds {
    result.start == Start { mark: bookmark.mark(), position }
      and result.received == []
      and result.delivered == []
  }

  if position < bookmark.position { fail :before_bookmark }
  Decoder.starting_at(bookmark, position)
}

inline fn Decoder.starting_at(bookmark: Bookmark, position: Count) -> Decoder {
  proved require position >= bookmark.position
  spec start = Start { mark: bookmark.mark(), position }

  claim result.start == start and result.received == [] and result.delivered == []

  reader = CodeReader {
    bits: bookmark.bits,
    bit_count: bookmark.bit_count,
    offset: bookmark.offset,
  }

  Decoder {
    codes: CodeDecoder {
      phrases: Phrases(),
      reader,
      last_reset: Reset { position: bookmark.position, reader },
      position: bookmark.position,
      first_wanted: position,
      held: Held {},
      stage: :reading,
      start: proof_only(start),
    },
    checksum: Checksum(bookmark.checksum),
    checksum_at_reset: bookmark.checksum,
    start: proof_only(start),
  }
}

// Unpacks the whole piece, and passes `send` the bytes, at most a buffer at a time. If `send`
// fails, the stream can't be continued, and a call that tries to panics.
pub fn Decoder.push<E>(edit self, piece: [u8], edit buffer: [u8], send: fn([u8]) fails E)
    fails E | Damaged {
  require buffer.size > 0
  spec stream = old @received + piece

  claim @start == old @start

  // It delivers all that the stream so far unpacks to, and then fails if that's damaged.
  claim if succeeds {
    @received == stream
      and @delivered == @start.unpacked(stream)
      and not @outlet.has_failed
      and @start.ending(stream) is :complete | :ended_early
  }

  claim if fails Damaged(damage) {
    @start.ending(stream) == damage.ending()
      and damage is not :ended_early
      and @start.mark.last_in(@received) == @start.mark.last_in(stream)
      and @delivered == @start.unpacked(stream)
  }

  var at: Size = 0
  loop {
    invariant at <= piece.size and @received == old @received + piece[..at]
    decreases (piece.size - at, @codes.held.size())

    proof more_undoes_nothing(@start, @received, piece[at..])
    progress = @unpack_some(piece[at..], edit buffer)
    proof more_undoes_nothing(@start, @received, piece[at + progress.consumed..])
    if progress.consumed == 0 and progress.written == 0 { return }
    if progress.written > 0 { @outlet.pass(buffer[..progress.written], send) }
    at += progress.consumed
  }
}

// Unpacks until the input runs out, the output is full or the stream ends, and never reads past
// that end. Call it again with the input that's left, until it neither consumes nor writes.
//
// All that comes before an impossible code or a wrong checksum is delivered first, by calls that
// succeed. Every call after those fails, as does every call after the end of a design that's too
// short.
pub fn Decoder.unpack_some(edit self, input: [u8], edit output: [u8]) -> Progress fails Damaged {
  claim never allocates
  claim never panics except [Outlet.panic_if_failed, count_after]
  claim terminates
  claim @start == old @start and not @outlet.has_failed
  claim if succeeds {
    result.consumed <= input.size and result.written <= output.size
  }

  // However the stream is cut, what's been written is a start of what it unpacks to. It's all of
  // that unless the output filled up.
  claim if succeeds {
    @received == old @received + input[..result.consumed]
      and @delivered == old @delivered + output[..result.written]
      and output[result.written..] == (old output)[result.written..]
      and (result.written == output.size or @delivered == @start.unpacked(@received))
  }

  claim @delivered.is_prefix_of(@start.unpacked(@received))

  // A failure names the stream's first damage, and comes after all that there was to deliver.
  claim if fails damage {
    @start.ending(@received + input) == damage.ending()
      and @start.ending(@received) is not :ended_early
      and @delivered == @start.unpacked(@received + input)
      and @received == old @received
      and @delivered == old @delivered
      and output == old output
  }

  // It fails only for damage, and never gets past an impossible code, a wrong checksum or the end
  // of a design that's too short.
  claim fails
    == (old @codes.stage is :hit_impossible_code
      or old @has_wrong_checksum()
      or old @is_too_short()
      or (old @is_finished() and input.size > 0))
  claim if @start.ending(old @received) is :impossible_code(_)
      | :wrong_checksum(_)
      | :too_short(_) {
    fails
  }

  claim if fails {
    @codes.stage == old @codes.stage and @trailer == old @trailer
  }

  // It leaves whatever follows the stream for the caller.
  claim @start.ending(@received) is not :trailing(_)

  // It never stops early.
  claim if succeeds and @start.ending(@received) is :ended_early {
    result.consumed == input.size or result.written == output.size
  }

  // It never stalls, and it can't write forever without input.
  claim if succeeds and input.size > 0 and output.size > 0 { result.consumed + result.written > 0 }
  claim if succeeds and result.consumed == 0 {
    @codes.held.size() == (old @codes.held).size() - result.written
  }

  @outlet.panic_if_failed()
  proof matches_model(self, input)
  @fail_if_damaged()
  if @trailer.is_whole() and input.size > 0 { fail :trailing_bytes(@offset()) }

  var progress = @codes.unpack(input, edit output)
  if progress.consumed > 0 {
    since_reset = @codes.reader.offset - @codes.last_reset.reader.offset
    add_around_reset(
      edit @checksum,
      edit @checksum_at_reset,
      input[..progress.consumed],
      since_reset,
    )
  }

  if @codes.stage is :ended {
    progress.consumed += @trailer.fill_from(input[progress.consumed..])
  }

  @received = proof_only(@received + input[..progress.consumed])
  @delivered = proof_only(@codes.delivered)
  proof matches_model(self, [])
  progress
}

// Adds the bytes to the checksum, and notes what it was at the last reset if that's among them.
inline fn add_around_reset(
  edit checksum: Checksum,
  edit at_reset: u32,
  bytes: [u8],
  since_reset: Count,
) {
  spec all = old checksum.covered + bytes

  claim checksum.start == old checksum.start and checksum.covered == all
  claim at_reset
    == if since_reset < bytes.size {
      crc32_of(checksum.start, all[..all.size - since_reset])
    } else {
      old at_reset
    }

  var rest = bytes
  if since_reset < bytes.size {
    checksum.add(bytes[..bytes.size - since_reset])
    at_reset = checksum.value
    rest = bytes[bytes.size - since_reset..]
  }

  checksum.add(rest)
}

// Returns the bookmark of the last reset in the bytes that it has consumed, or else the one that it
// started from. It can be asked at any time, even after an error or a failed send.
//
// One that comes after damage may be wrong, so forget those that you stored if unpacking fails.
pub fn Decoder.bookmark(self) -> Bookmark {
  claim never allocates
  claim never panics
  claim result.mark() == @start.mark.last_in(@received)

  // So a caller that takes one byte at a time can see the bookmark at each step.
  claim result.position <= @start.position + @delivered.size

  proof has_last_mark(self)
  Reset { position, reader, .. } = @codes.last_reset
  Bookmark(position, reader.offset, @checksum_at_reset, u8(reader.bit_count), u8(reader.bits))
}

// Whether the stream has been read and delivered to its end, and its checksum is right. If the
// decoder was resumed, that says nothing about the bytes before its bookmark.
pub fn Decoder.is_finished(self) -> Bool {
  claim result == (@start.ending(@received) is :complete and not @outlet.has_failed)
  claim if result { @delivered == @start.unpacked(@received) }

  proof matches_model(self, [])
  @trailer.is_whole()
    and not @has_wrong_checksum()
    and not @is_too_short()
    and not @outlet.has_failed
}

// Call this when there's no more input. It fails unless the stream was whole, or for a resumed
// decoder, the part from its bookmark on.
pub fn Decoder.finish(self) fails Damaged {
  claim succeeds == @is_finished() and succeeds == (@start.ending(@received) is :complete)
  claim if fails damage { @start.ending(@received) == damage.ending() }

  @outlet.panic_if_failed()
  proof matches_model(self, [])
  @fail_if_damaged()
  if not @trailer.is_whole() { fail :ended_early }
}

inline fn Decoder.fail_if_damaged(self) fails Damaged {
  if @codes.stage is :hit_impossible_code { fail :impossible_code(@codes.reader.offset - 1) }
  if @has_wrong_checksum() { fail :wrong_checksum(@offset() - 1) }
  if @is_too_short() { fail :too_short(@codes.position) }
}

fn Decoder.has_wrong_checksum(self) -> Bool {
  @trailer.is_whole() and @trailer.bytes != @checksum.value.le_bytes()
}

fn Decoder.is_too_short(self) -> Bool { @trailer.is_whole() and @codes.is_skipping() }

// Returns the offset of the stream's next byte.
fn Decoder.offset(self) -> Int { count_after(@codes.reader.offset, @trailer.size) }

// The checksum that the stream itself gives. It isn't judged until all of it has arrived.
type Trailer { bytes: [u8; checksum_size] = [0; checksum_size], size: u8 = 0 }
  where size <= checksum_size

fn Trailer.is_whole(self) -> Bool { @size == checksum_size }
spec fn Trailer.arrived(self) -> [u8] { @bytes[..@size] }

// Takes as many bytes as it lacks, or as the input has, and returns how many that was.
inline fn Trailer.fill_from(edit self, input: [u8]) -> Size {
  claim result == min(checksum_size - old @size, input.size)
  claim @arrived() == (old self).arrived() + input[..result]

  count = min(checksum_size - Int(@size), input.size)
  @bytes[@size..Int(@size) + count].copy_from(input[..count])
  @size += u8(count)
  count
}

// Unpacks until the input runs out, the output is full or the codes stop.
inline fn CodeDecoder.unpack(edit self, input: [u8], edit output: [u8]) -> Progress {
  proved require if @is_skipping() { @held.size() == 0 }
  claim if @is_skipping() { @held.size() == 0 }
  claim @last_reset.received == old @last_reset.received
    or @last_reset.received.size > old @received.size
  claim @start == old @start and result.consumed <= input.size and result.written <= output.size
  claim @received == old @received + input[..result.consumed]
  claim @delivered == old @delivered + output[..result.written]
  claim output[result.written..] == (old output)[result.written..]
  claim result.written == output.size
    or (@held.size() == 0 and (result.consumed == input.size or @stage is not :reading))
  claim if result.consumed == 0 { @held.size() == (old @held).size() - result.written }
  claim if old @stage is not :reading {
    result.consumed == 0 and @stage == old @stage and @position == old @position
  }

  var consumed: Size = 0, written: Size = 0
  loop {
    invariant if consumed == 0 {
      written == 0
        and @held.size() == (old @held).size()
        and @stage == old @stage
        and @position == old @position
    }

    invariant @last_reset.received == old @last_reset.received
      or @last_reset.received.size > old @received.size

    // Whichever path took each code, the decoder's record is of just what this call has done.
    invariant @received == old @received + input[..consumed]
    invariant @delivered == old @delivered + output[..written]
    invariant output[written..] == (old output)[written..]
    decreases input.size - consumed

    run_size = @unpack_run(input[consumed..], output.size - written)
    consumed += run_size
    written += @release(edit output[written..])
    if @held.size() > 0 or @stage is not :reading { break }
    if run_size == 0 and not @unpack_code(input, edit consumed) { break }
  }

  Progress { consumed, written }
}

fn CodeDecoder.is_skipping(self) -> Bool { @position < @first_wanted }

// Drops the held bytes that aren't wanted, writes as many of the rest as fit, and returns how many
// it wrote.
inline fn CodeDecoder.release(edit self, edit output: [u8]) -> Size {
  spec wanted = max((old @held).size() - max(old @first_wanted - old @position, 0), 0)

  claim result == min(wanted, output.size) and @held.size() == wanted - result
  claim @position == old @position + (old @held).size() - @held.size()
  claim @delivered == old @delivered + output[..result]
    and output[result..] == (old output)[result..]
  claim @received == old @received and @stage == old @stage

  // With small pieces, most calls have nothing to release.
  if @held.size() == 0 { return 0 }

  if @is_skipping() {
    skipped = min(@held.size(), @first_wanted - @position)
    @skipped = proof_only(@skipped + @held.owed()[..skipped])
    @held.start += u16(skipped)
    @position += skipped
  }

  size = @held.release(edit output)
  @position = count_after(@position, size)
  @delivered = proof_only(@delivered + output[..size])
  size
}

// Handles any one code, from `input[at..]`. Returns false if the input ran out first.
inline fn CodeDecoder.unpack_code(edit self, input: [u8], edit at: Size) -> Bool {
  require at <= input.size
  proved require @stage is :reading, @held.size() == 0
  claim old at <= at <= input.size
  claim if result {
    at > old at
  } else {
    at == input.size and @stage is :reading and @held.size() == 0
  }

  claim @received == old @received + input[old at..at] and @delivered == old @delivered
  claim @last_reset.received == old @last_reset.received
    or @last_reset.received.size > old @received.size

  width = code_width(@phrases.count())
  next = @reader.read(input, edit at, width)
  proof bytes_join(@received, input[old at..at])
  @received = proof_only(@received + input[old at..at])
  code = next else return false
  proof reads_code(@used, code)
  @used = proof_only(@used + bits_of(u64(code), width))
  if code == reset_code {
    @phrases.clear()
    @last_reset = Reset {
      position: @position,
      reader: @reader,
      received: proof_only(@received),
      codes: proof_only(after_bits(@used).resets),
    }
  } else if code == end_code {
    @stage = :ended
  } else if @phrases.expand(code, edit @held.bytes[..max_length]) is some(length) {
    (@held.start, @held.end) = (u16(max_length - length), max_length)
  } else {
    @stage = :hit_impossible_code
  }

  true
}

// Unpacks the codes of short phrases, until it holds more than `room` bytes or has no more space,
// and returns how much input that took. It leaves any other code, and the input's last few bytes,
// to `unpack_code`. Being `simd` gets it the processor's newer shift instructions.
simd fn CodeDecoder.unpack_run(edit self, input: [u8], room: Size) -> Size {
  claim result <= input.size and @stage == old @stage
  claim if result == 0 { @held.size() == (old @held).size() }
  claim @received == old @received + input[..result] and @delivered == old @delivered

  if @stage is not :reading or input.size < 4 or @held.size() > min(room, overrun) { return 0 }

  // A panic from here would be the deepest call, so an offset's overflow is left to `unpack_code`.
  if @reader.offset > Int.max_value() - input.size { return 0 }

  @held.move_to_front()
  limit = min(Int(@held.start) + room, max_length)
  width = code_width(@phrases.count())
  mask = (1 << width) - 1

  // These count bits from the start of the input. A run ends where the codes widen.
  var at = -Int(@reader.bit_count), end = 8 * (input.size - 3)
  if width == 9 { end = min(end, at + 9 * (narrow_codes - @phrases.count())) }

  var bits = (input.load_le32(0) <<% @reader.bit_count) | @reader.bits
  var filled: HeldOffset = @held.end
  spec all = @reader.waiting() + bits_in(input)
  proof first_load_has_code(@reader, input, width)
  loop {
    invariant -@reader.bit_count <= at < end and @held.start <= filled <= limit
    invariant width == code_width(@phrases.count())
    invariant width == 10 or end <= at + 9 * (narrow_codes - @phrases.count())
    invariant bits_of(u64(Int(bits) & mask), width)
      == all[at + @reader.bit_count..at + @reader.bit_count + width]
    invariant @used == old @used + all[..at + @reader.bit_count]
    invariant is_state_after(
      @used,
      @phrases.seen,
      @skipped + @delivered + @held.bytes[@held.start..filled],
      @last_reset.codes,
      :reading,
    )
    invariant at > 0 or (at == -@reader.bit_count and filled == @held.end)
    decreases end - at

    code = Int(bits) & mask
    spec owed = @held.bytes[@held.start..filled]
    spec phrase_start = filled
    filled += @phrases.expand_short(code, edit @held.bytes[filled..]) else break
    prove @held.bytes[@held.start..filled] == owed + @held.bytes[phrase_start..filled]
    proof reads_code(@used, code)
    @used = proof_only(@used + bits_of(u64(code), width))
    at += width
    if at >= end or filled > limit { break }
    bits = input.load_le32(at / 8) >> (at % 8)
    proof load_has_code(input, at, width)
  }

  @held.end = u16(filled)
  if at <= 0 { return 0 }

  size = @reader.skip_to(input, at)
  proof bytes_join(@received, input[..size])
  prove bits_in(input[..size]) == bits_in(input)[..at] + @reader.waiting()
  @received = proof_only(@received + input[..size])
  size
}

// A run may go on for one short phrase after it has filled `max_length` bytes.
const overrun = max_short_length

type HeldOffset = Int where 0 <= it <= max_length + overrun

// Phrases are written here, and then copied out. The caller is still owed `bytes[start..end]`.
type Held {
  bytes: [u8; max_length + overrun] = [0; max_length + overrun],
  start: u16 = 0,
  end: u16 = 0,
} where start <= end <= max_length + overrun

fn Held.size(self) -> Size { @end - @start }
spec fn Held.owed(self) -> [u8] { @bytes[@start..@end] }

// Writes as many bytes as fit, and returns how many that was.
fn Held.release(edit self, edit output: [u8]) -> Size {
  claim result == min((old self).size(), output.size) and @size() == (old self).size() - result
  claim output[..result] + @owed() == (old self).owed()
    and output[result..] == (old output)[result..]

  size = min(@size(), output.size)
  output[..size].copy_from(@bytes[@start..Int(@start) + size])
  @start += u16(size)
  size
}

// A copy of a fixed size has no branch to mispredict.
inline fn Held.move_to_front(edit self) {
  require @size() <= overrun
  claim @owed() == (old self).owed() and @start == old @start - min(old @start, max_length)

  from = min(@start, max_length)
  @bytes.copy_items(from, 0, overrun)
  (@start, @end) = (@start - from, @end - from)
}

// Holds the bits that have been read but not yet used, and the offset of the stream's next byte.
type CodeReader { bits: u32, bit_count: i32, offset: Int } where 0 <= bit_count <= 9
  claim @offset >= 0 and @bits < 1 << @bit_count

spec fn CodeReader.waiting(self) -> [Bool] { bits_of(@bits, @bit_count) }

// Reads the next code from `input[at..]`, or returns none after keeping all that there was of it.
fn CodeReader.read(edit self, input: [u8], edit at: Size, width: Width) -> Code? {
  require at <= input.size
  proved require @bit_count < width
  claim old at <= at <= input.size
  claim @bit_count == old @bit_count + 8 * (at - old at) - if result is none { 0 } else { width }
  claim if result is none { at == input.size and @bit_count < width } else { @bit_count < 8 }
  claim @offset == old @offset + (at - old at)
  claim if result is some(code) { code < 1 << width }
  claim (old self).waiting() + bits_in(input[old at..at])
    == if result is some(code) { bits_of(u64(code), width) + @waiting() } else { @waiting() }

  // Two bytes are always enough. Without that bound the loop is vectorized, which takes more stack.
  for taken in 0..2 {
    invariant at == old at + taken

    if @bit_count >= width { break }
    if at == input.size { return none }
    proof takes_byte(@bits, @bit_count, input, old at, at)
    @bits |= u32(input[at]) << @bit_count
    @bit_count += 8
    @offset = count_after(@offset, 1)
    at += 1
  }

  code = Int(@bits) & ((1 << width) - 1)
  @bits >>= width
  @bit_count -= i32(width)
  code
}

// Moves on to a bit of the input, as if all the codes before it had been read. Returns how many
// bytes that takes.
inline fn CodeReader.skip_to(edit self, input: [u8], position: Size) -> Size {
  require 0 < position <= 8 * input.size
  proved require @offset <= Int.max_value() - input.size
  claim result == (position + 7) / 8 and @offset == old @offset + result
  claim @bit_count == 8 * result - position and @waiting() == bits_in(input)[position..8 * result]

  size = (position + 7) / 8
  @bit_count = i32(8 * size - position)
  @bits = u32(input[size - 1]) >> (8 - @bit_count)

  @offset += size
  size
}

fn count_after(count: Int, size: Size) -> Int {
  count.checked_add(size) else panic("no stream or design has 2^63 bytes")
}
