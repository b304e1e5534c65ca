// Turns a packed stream back into its bytes, in whatever pieces it arrives.
//
// The calls that you can make come first. The parts in decoder/ do the work behind them.

part decoder/codes, decoder/held, decoder/reader, decoder/trailer, proofs/decoder

import crc { crc32_of }
import ./bookmark { Bookmark, BookmarkError }
import ./checksum { Checksum }
import ./damaged { Damaged }
import ./format {
  Code, Progress, Width, checksum_size, code_width, end_code, max_length, narrow_codes, reset_code,
}
import ./model/bits { bits_in, bits_of, bytes_join }
import ./model/resuming { Mark, Start, mark_stays, more_undoes_nothing }
import ./model/unpacking { ResetCode, after_bits, ignores_rest, reads_code }
import ./outlet { Outlet }
import ./phrases { Phrases, max_short_length }

pub type Decoder {
  codes: CodeDecoder,
  checksum: Checksum,
  // What the checksum was at the end of `codes.last_reset`.
  checksum_at_reset: u32,
  trailer: Trailer = Trailer {},
  outlet: Outlet = Outlet(),
  // Where it started, and all that its calls have consumed and written.
  internal readonly start: ProofOnly<Start>,
  pub readonly received: ProofOnly<List<u8>> = proof_only([]),
  pub readonly delivered: ProofOnly<List<u8>> = proof_only([]),
}
  // The checksum covers all the bytes of the codes, and the trailer follows them.
  claim @delivered == @codes.delivered and @checksum.covered == @codes.received
  claim @received == @codes.received + @trailer.arrived()
  claim @trailer.size == 0 or @codes.stage is :ended
  claim @start == @codes.start and @checksum.start == @start.mark.checksum
  claim @checksum_at_reset == crc32_of(@checksum.start, @codes.last_reset.received)
  claim if @codes.is_skipping() { @codes.held.size() == 0 }

pub fn Decoder.new() -> Decoder {
  claim never allocates
  claim result.start == Start {} and result.received == [] and result.delivered == []

  Decoder.starting_at(Bookmark.start(), 0)
}

// Returns a decoder that delivers the design from `position` on, which may be within a step. Give
// it the stream from the bookmark's offset on.
//
// It never reads the bytes before that, so it can finish on a stream that's damaged there.
pub fn Decoder.resume(bookmark: Bookmark, position: Int) -> Decoder fails BookmarkError {
  claim never allocates
  claim never panics
  claim if position < bookmark.position { fails :before_bookmark } else { succeeds }
  claim if succeeds {
    result.start == Start { mark: bookmark.mark(), position }
      and result.received == []
      and result.delivered == []
  }

  if position < bookmark.position { fail :before_bookmark }
  Decoder.starting_at(bookmark, position)
}

// Unpacks the whole piece, and passes `send` the bytes, at most a buffer at a time. If `send`
// fails, the stream can't be continued, and a call that tries to panics.
pub fn Decoder.push<E>(edit self, piece: [u8], edit buffer: [u8], send: fn([u8]) fails E)
    fails E | Damaged {
  require buffer.size > 0
  spec stream = old @received + piece

  claim @start == old @start

  // It delivers all that the stream so far unpacks to, and then fails if that's damaged.
  claim if succeeds {
    @received == stream
      and @delivered == @start.unpacked(stream)
      and not @outlet.has_failed
      and @start.ending(stream) is :complete | :ended_early
  }

  claim if fails Damaged(damage) {
    @start.ending(stream) == damage.ending()
      and damage is not :ended_early
      and @start.mark.last_in(@received) == @start.mark.last_in(stream)
      and @delivered == @start.unpacked(stream)
  }

  var at: Size = 0
  loop {
    invariant at <= piece.size and @received == old @received + piece[..at]
    decreases (piece.size - at, @codes.held.size())

    proof more_undoes_nothing(@start, @received, piece[at..])
    progress = @unpack_some(piece[at..], edit buffer)
    proof more_undoes_nothing(@start, @received, piece[at + progress.consumed..])
    if progress.consumed == 0 and progress.written == 0 { return }
    if progress.written > 0 { @outlet.pass(buffer[..progress.written], send) }
    at += progress.consumed
  }
}

// Unpacks until the input runs out, the output is full or the stream ends, and never reads past
// that end. Call it again with the input that's left, until it neither consumes nor writes.
//
// All that comes before an impossible code or a wrong checksum is delivered first, by calls that
// succeed. Every call after those fails, as does every call after the end of a design that's too
// short.
pub fn Decoder.unpack_some(edit self, input: [u8], edit output: [u8]) -> Progress fails Damaged {
  claim never allocates
  claim never panics except [Outlet.panic_if_failed, count_after]
  claim terminates
  claim @start == old @start and not @outlet.has_failed
  claim if succeeds {
    result.consumed <= input.size and result.written <= output.size
  }

  // However the stream is cut, what's been written is a start of what it unpacks to. It's all of
  // that unless the output filled up.
  claim if succeeds {
    @received == old @received + input[..result.consumed]
      and @delivered == old @delivered + output[..result.written]
      and output[result.written..] == (old output)[result.written..]
      and (result.written == output.size or @delivered == @start.unpacked(@received))
  }

  claim @delivered.is_prefix_of(@start.unpacked(@received))

  // A failure names the stream's first damage, and comes after all that there was to deliver.
  claim if fails damage {
    @start.ending(@received + input) == damage.ending()
      and @start.ending(@received) is not :ended_early
      and @delivered == @start.unpacked(@received + input)
      and @received == old @received
      and @delivered == old @delivered
      and output == old output
  }

  // It fails only for damage, and never gets past an impossible code, a wrong checksum or the end
  // of a design that's too short.
  claim fails
    == (old @codes.stage is :hit_impossible_code
      or old @has_wrong_checksum()
      or old @is_too_short()
      or (old @is_finished() and input.size > 0))
  claim if @start.ending(old @received) is :impossible_code(_)
      | :wrong_checksum(_)
      | :too_short(_) {
    fails
  }

  claim if fails {
    @codes.stage == old @codes.stage and @trailer == old @trailer
  }

  // It leaves whatever follows the stream for the caller.
  claim @start.ending(@received) is not :trailing(_)

  // It never stops early.
  claim if succeeds and @start.ending(@received) is :ended_early {
    result.consumed == input.size or result.written == output.size
  }

  // It never stalls, and it can't write forever without input.
  claim if succeeds and input.size > 0 and output.size > 0 { result.consumed + result.written > 0 }
  claim if succeeds and result.consumed == 0 {
    @codes.held.size() == (old @codes.held).size() - result.written
  }

  @outlet.panic_if_failed()
  proof matches_model(self, input)
  @fail_if_damaged()
  if @trailer.is_whole() and input.size > 0 { fail :trailing_bytes(@offset()) }

  var progress = @codes.unpack(input, edit output)
  if progress.consumed > 0 {
    since_reset = @codes.reader.offset - @codes.last_reset.reader.offset
    add_around_reset(
      edit @checksum,
      edit @checksum_at_reset,
      input[..progress.consumed],
      since_reset,
    )
  }

  if @codes.stage is :ended {
    progress.consumed += @trailer.fill_from(input[progress.consumed..])
  }

  @received = proof_only(@received + input[..progress.consumed])
  @delivered = proof_only(@codes.delivered)
  proof matches_model(self, [])
  progress
}

// Returns the bookmark of the last reset in the bytes that it has consumed, or else the one that it
// started from. It can be asked at any time, even after an error or a failed send.
//
// One that comes after damage may be wrong, so forget those that you stored if unpacking fails.
pub fn Decoder.bookmark(self) -> Bookmark {
  claim never allocates
  claim never panics
  claim result.mark() == @start.mark.last_in(@received)

  // So a caller that takes one byte at a time can see the bookmark at each step.
  claim result.position <= @start.position + @delivered.size

  proof has_last_mark(self)
  Reset { position, reader, .. } = @codes.last_reset
  Bookmark(position, reader.offset, @checksum_at_reset, u8(reader.bit_count), u8(reader.bits))
}

// Whether the stream has been read and delivered to its end, and its checksum is right. If the
// decoder was resumed, that says nothing about the bytes before its bookmark.
pub fn Decoder.is_finished(self) -> Bool {
  claim result == (@start.ending(@received) is :complete and not @outlet.has_failed)
  claim if result { @delivered == @start.unpacked(@received) }

  proof matches_model(self, [])
  @trailer.is_whole()
    and not @has_wrong_checksum()
    and not @is_too_short()
    and not @outlet.has_failed
}

// Call this when there's no more input. It fails unless the stream was whole, or for a resumed
// decoder, the part from its bookmark on.
pub fn Decoder.finish(self) fails Damaged {
  claim succeeds == @is_finished() and succeeds == (@start.ending(@received) is :complete)
  claim if fails damage { @start.ending(@received) == damage.ending() }

  @outlet.panic_if_failed()
  proof matches_model(self, [])
  @fail_if_damaged()
  if not @trailer.is_whole() { fail :ended_early }
}

inline fn Decoder.starting_at(bookmark: Bookmark, position: Count) -> Decoder {
  proved require position >= bookmark.position
  spec start = Start { mark: bookmark.mark(), position }

  claim result.start == start and result.received == [] and result.delivered == []

  reader = CodeReader {
    bits: bookmark.bits,
    bit_count: bookmark.bit_count,
    offset: bookmark.offset,
  }

  Decoder {
    codes: CodeDecoder {
      phrases: Phrases(),
      reader,
      last_reset: Reset { position: bookmark.position, reader },
      position: bookmark.position,
      first_wanted: position,
      held: Held {},
      stage: :reading,
      start: proof_only(start),
    },
    checksum: Checksum(bookmark.checksum),
    checksum_at_reset: bookmark.checksum,
    start: proof_only(start),
  }
}

// Adds the bytes to the checksum, and notes what it was at the last reset if that's among them.
inline fn add_around_reset(
  edit checksum: Checksum,
  edit at_reset: u32,
  bytes: [u8],
  since_reset: Count,
) {
  spec all = old checksum.covered + bytes

  claim checksum.start == old checksum.start and checksum.covered == all
  claim at_reset
    == if since_reset < bytes.size {
      crc32_of(checksum.start, all[..all.size - since_reset])
    } else {
      old at_reset
    }

  var rest = bytes
  if since_reset < bytes.size {
    checksum.add(bytes[..bytes.size - since_reset])
    at_reset = checksum.value
    rest = bytes[bytes.size - since_reset..]
  }

  checksum.add(rest)
}

inline fn Decoder.fail_if_damaged(self) fails Damaged {
  if @codes.stage is :hit_impossible_code { fail :impossible_code(@codes.reader.offset - 1) }
  if @has_wrong_checksum() { fail :wrong_checksum(@offset() - 1) }
  if @is_too_short() { fail :too_short(@codes.position) }
}

fn Decoder.has_wrong_checksum(self) -> Bool {
  @trailer.is_whole() and @trailer.bytes != @checksum.value.le_bytes()
}

fn Decoder.is_too_short(self) -> Bool { @trailer.is_whole() and @codes.is_skipping() }

// Returns the offset of the stream's next byte.
fn Decoder.offset(self) -> Int { count_after(@codes.reader.offset, @trailer.size) }
