// Turns bytes into a packed stream, in whatever pieces they arrive.
//
// This file has the calls that you can make. The parts in encoder/ do the work behind them.

part encoder/codes, encoder/colors, encoder/writer, proofs/encoder

import ./checksum { Checksum }
import ./format {
  Code, EntryCount, Progress, Width, checksum_size, code_count, code_width, end_code,
  first_entry_code, max_entries, max_length, narrow_codes, reset_code,
}
import ./model/bits { bits_in, bits_of, bytes_join, word_splits, words_join }
import ./model/packing {
  Packer, after_input, code_after, is_color_change, longer_code, packed_bits, packs_to,
}
import ./model/unpacking { checksum_for }
import ./outlet { Outlet }
import ./ratio { RatioWatch, can_count_later }
import ./roots { Link }
import ./stitch { command_mark, next_color_byte }
import ./trie { Phrase, Trie }

pub type Encoder {
  codes: CodeEncoder,
  checksum: Checksum = Checksum(),
  // How many of the checksum's bytes have been written.
  trailer_size: u8 = 0,
  outlet: Outlet = Outlet(),
  pub readonly is_marked: ProofOnly<Bool>,
  // All that its calls have consumed and written.
  pub readonly received: ProofOnly<List<u8>> = proof_only([]),
  pub readonly delivered: ProofOnly<List<u8>> = proof_only([]),
} where trailer_size <= checksum_size
  // The checksum covers all the bytes of the codes, and follows them.
  claim @received == @codes.received and @is_marked == @codes.is_marked
  claim @checksum.start == 0 and @checksum.covered == @codes.delivered
  claim @delivered == @codes.delivered + checksum_for(@codes.delivered)[..@trailer_size]
  claim @trailer_size == 0 or @codes.is_finished()

// With `marked_colors`, the stream has a bookmark at each change of color.
pub fn Encoder.new(marked_colors: Bool = false) -> Encoder {
  claim never allocates
  claim result.received == [] and result.delivered == [] and result.is_marked == marked_colors

  Encoder {
    codes: CodeEncoder {
      trie: Trie(),
      watch: RatioWatch(),
      writer: CodeWriter {},
      stage: :empty,
      place: if marked_colors { :first_byte } else { :unmarked },
      is_marked: proof_only(marked_colors),
    },
    is_marked: proof_only(marked_colors),
  }
}

// Packs the whole piece, and passes `send` the packed bytes, at most a buffer at a time. If `send`
// fails, the stream can't be continued, and a call that tries to panics.
pub fn Encoder.push<E>(edit self, piece: [u8], edit buffer: [u8], send: fn([u8]) fails E) fails E {
  require buffer.size > 0
  claim fails == @outlet.has_failed
  claim if succeeds { @received == old @received + piece }

  @outlet.panic_if_failed()
  var at: Size = 0
  while at < piece.size {
    decreases (piece.size - at, @codes.writer.bit_count)

    progress = @pack_some(piece[at..], edit buffer)
    if progress.written > 0 { @outlet.pass(buffer[..progress.written], send) }
    at += progress.consumed
  }
}

// Ends the stream, and passes `send` what's left of it.
pub fn Encoder.finish<E>(edit self, edit buffer: [u8], send: fn([u8]) fails E) fails E {
  require buffer.size > 0
  claim if succeeds {
    @received == old @received and packs_to(@received, @is_marked, @delivered)
  }

  while not @is_finished() {
    decreases @work_to_finish()

    written = @finish_some(edit buffer)
    @outlet.pass(buffer[..written], send)
  }
}

// Packs until the input runs out or the output is full. Call it again with the input that's left.
// It panics if it's given any bytes after `finish_some` has ended the stream.
pub fn Encoder.pack_some(edit self, input: [u8], edit output: [u8]) -> Progress {
  claim never allocates
  claim never panics except [Outlet.panic_if_failed, input_after_end]
  claim terminates
  claim not @outlet.has_failed
  claim result.consumed <= input.size and result.written <= output.size

  claim @received == old @received + input[..result.consumed]
  claim @delivered == old @delivered + output[..result.written]
  claim output[result.written..] == (old output)[result.written..]

  // Only the caller can end the stream.
  claim (@codes.stage is :ending) == (old @codes.stage is :ending)

  // It never stops early, or stalls.
  claim result.consumed == input.size or result.written == output.size
  claim if input.size > 0 and output.size > 0 {
    result.consumed > 0 or @codes.writer.bit_count < old @codes.writer.bit_count
  }

  @outlet.panic_if_failed()
  progress = @codes.pack(input, edit output)
  @checksum.add(output[..progress.written])
  @received = proof_only(@codes.received)
  @delivered = proof_only(@delivered + output[..progress.written])
  progress
}

// Ends the stream, writes as much of what's left as fits, and returns the size written. Call it
// until `is_finished`.
pub fn Encoder.finish_some(edit self, edit output: [u8]) -> Size {
  claim never allocates
  claim never panics except [Outlet.panic_if_failed]
  claim terminates
  claim not @outlet.has_failed
  claim result <= output.size
  claim @received == old @received and @delivered == old @delivered + output[..result]
  claim output[result..] == (old output)[result..]

  // It never stops early, or stalls.
  claim result == output.size or @is_finished()
  claim if output.size > 0 and not old @is_finished() {
    @work_to_finish() < (old self).work_to_finish()
  }

  @outlet.panic_if_failed()
  var written = @codes.end(edit output)
  @checksum.add(output[..written])

  // There's only room left if the codes are all written, and so the checksum is known.
  trailer = @checksum.value.le_bytes()
  while written < output.size and @trailer_size < checksum_size {
    output[written] = trailer[@trailer_size]
    written += 1
    @trailer_size += 1
  }

  @delivered = proof_only(@delivered + output[..written])
  written
}

// Whether the whole stream has been written, checksum and all, and no `send` has failed.
pub fn Encoder.is_finished(self) -> Bool {
  // However the input was cut, that stream is the one that the model gives for it.
  claim if result { packs_to(@received, @is_marked, @delivered) }

  @trailer_size == checksum_size and not @outlet.has_failed
}

// Ending the codes counts for more than all the bits that it can leave waiting.
spec fn Encoder.work_to_finish(self) -> Int {
  64 * Int(@codes.stage is not :ending) + @codes.writer.bit_count + checksum_size - @trailer_size
}
