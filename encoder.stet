// Turns bytes into a packed stream, in whatever pieces they arrive.

part colors, proofs/encoder

import ./checksum { Checksum }
import ./format {
  Code, Progress, Width, checksum_size, code_count, code_width, end_code, first_entry_code,
  max_entries, max_length, narrow_codes, reset_code,
}
import ./model/bits { bits_in, bits_of, bytes_join, word_splits, words_join }
import ./model/packing {
  Packer, after_input, code_after, is_color_change, longer_code, packed_bits, packs_to,
}
import ./model/unpacking { checksum_for }
import ./outlet { Outlet }
import ./ratio { RatioWatch, can_count_later }
import ./roots { Link }
import ./stitch { command_mark, next_color_byte }
import ./trie { Phrase, Trie }

pub type Encoder {
  codes: CodeEncoder,
  checksum: Checksum = Checksum(),
  // How many of the checksum's bytes have been written.
  trailer_size: u8 = 0,
  outlet: Outlet = Outlet(),
  pub readonly is_marked: ProofOnly<Bool>,
  // All that its calls have consumed and written.
  pub readonly received: ProofOnly<List<u8>> = proof_only([]),
  pub readonly delivered: ProofOnly<List<u8>> = proof_only([]),
} where trailer_size <= checksum_size
  // The checksum covers all the bytes of the codes, and follows them.
  claim @received == @codes.received and @is_marked == @codes.is_marked
  claim @checksum.start == 0 and @checksum.covered == @codes.delivered
  claim @delivered == @codes.delivered + checksum_for(@codes.delivered)[..@trailer_size]
  claim @trailer_size == 0 or @codes.is_finished()

// Writes the stream's codes, and their padding.
type CodeEncoder {
  trie: Trie,
  watch: RatioWatch,
  // In a command, `earlier_phrase` is the phrase from before its first byte. These three take no
  // room here, since they fill a gap.
  is_marked: ProofOnly<Bool>,
  place: Place,
  earlier_phrase: StoredPhrase = 0,
  writer: CodeWriter,
  // A phrase isn't written until a byte comes that doesn't extend it. So the end of a piece decides
  // nothing, and the stream is the same however the input is cut.
  phrase: StoredPhrase = 0,
  length: StoredLength = 1,
  stage: Stage,
  received: ProofOnly<List<u8>> = proof_only([]),
  delivered: ProofOnly<List<u8>> = proof_only([]),
}
  claim @trie.has(@phrase)
  claim if @stage is :ending { @writer.bit_count % 8 == 0 }
  // It has got just as far as the model does with those bytes.
  claim @trie.entries == after_input(@received, @is_marked).entries
  claim @watch.is_behind(after_input(@received, @is_marked).tally, 0, 0)
  claim if @stage is :empty { @received.size == 0 and @length == 1 }
  claim if @stage is :matching {
    @phrase == after_input(@received, @is_marked).code
      and @length == after_input(@received, @is_marked).length
  }
  claim bits_in(@delivered) + @writer.waiting()
    == if @stage is :ending {
      packed_bits(@received, @is_marked)
    } else {
      after_input(@received, @is_marked).bits
    }
  claim @place == place_after(@received, @is_marked)
  claim if @place is :in_command and @length > 1 {
    @trie.has(@earlier_phrase)
      and @earlier_phrase == after_input(@received[..@received.size - 1], @is_marked).code
  }

type StoredPhrase = u16 where it < 256 or first_entry_code <= it < code_count
type StoredLength = u16 where 1 <= it <= max_length
type Stage = empty | matching | ending

// With `marked_colors`, the stream has a bookmark at each change of color.
pub fn Encoder.new(marked_colors: Bool = false) -> Encoder {
  claim never allocates
  claim result.received == [] and result.delivered == [] and result.is_marked == marked_colors

  Encoder {
    codes: CodeEncoder {
      trie: Trie(),
      watch: RatioWatch(),
      writer: CodeWriter {},
      stage: :empty,
      place: if marked_colors { :first_byte } else { :unmarked },
      is_marked: proof_only(marked_colors),
    },
    is_marked: proof_only(marked_colors),
  }
}

// Packs the whole piece, and passes `send` the packed bytes, at most a buffer at a time. If `send`
// fails, the stream can't be continued, and a call that tries to panics.
pub fn Encoder.push<E>(edit self, piece: [u8], edit buffer: [u8], send: fn([u8]) fails E) fails E {
  require buffer.size > 0
  claim fails == @outlet.has_failed
  claim if succeeds { @received == old @received + piece }

  @outlet.panic_if_failed()
  var at: Size = 0
  while at < piece.size {
    decreases (piece.size - at, @codes.writer.bit_count)

    progress = @pack_some(piece[at..], edit buffer)
    if progress.written > 0 { @outlet.pass(buffer[..progress.written], send) }
    at += progress.consumed
  }
}

// Ends the stream, and passes `send` what's left of it.
pub fn Encoder.finish<E>(edit self, edit buffer: [u8], send: fn([u8]) fails E) fails E {
  require buffer.size > 0
  claim if succeeds {
    @received == old @received and packs_to(@received, @is_marked, @delivered)
  }

  while not @is_finished() {
    decreases @work_to_finish()

    written = @finish_some(edit buffer)
    @outlet.pass(buffer[..written], send)
  }
}

// Ending the codes counts for more than all the bits that it can leave waiting.
spec fn Encoder.work_to_finish(self) -> Int {
  64 * Int(@codes.stage is not :ending) + @codes.writer.bit_count + checksum_size - @trailer_size
}

// Packs until the input runs out or the output is full. Call it again with the input that's left.
// It panics if it's given any bytes after `finish_some` has ended the stream.
pub fn Encoder.pack_some(edit self, input: [u8], edit output: [u8]) -> Progress {
  claim never allocates
  claim never panics except [Outlet.panic_if_failed, input_after_end]
  claim terminates
  claim not @outlet.has_failed
  claim result.consumed <= input.size and result.written <= output.size

  claim @received == old @received + input[..result.consumed]
  claim @delivered == old @delivered + output[..result.written]
  claim output[result.written..] == (old output)[result.written..]

  // Only the caller can end the stream.
  claim (@codes.stage is :ending) == (old @codes.stage is :ending)

  // It never stops early, or stalls.
  claim result.consumed == input.size or result.written == output.size
  claim if input.size > 0 and output.size > 0 {
    result.consumed > 0 or @codes.writer.bit_count < old @codes.writer.bit_count
  }

  @outlet.panic_if_failed()
  progress = @codes.pack(input, edit output)
  @checksum.add(output[..progress.written])
  @received = proof_only(@codes.received)
  @delivered = proof_only(@delivered + output[..progress.written])
  progress
}

inline fn CodeEncoder.pack(edit self, input: [u8], edit output: [u8]) -> Progress {
  claim result.consumed <= input.size and result.written <= output.size
  claim @received == old @received + input[..result.consumed]
  claim @delivered == old @delivered + output[..result.written]
  claim output[result.written..] == (old output)[result.written..]
  claim (@stage is :ending) == (old @stage is :ending)
  claim result.consumed == input.size or result.written == output.size
  claim if input.size > 0 and output.size > 0 {
    result.consumed > 0 or @writer.bit_count < old @writer.bit_count
  }

  var consumed: Size = 0, written: Size = 0
  match @stage {
    // A step or two usually just extend the phrase, which is less work than setting up a run.
    :matching if input.size <= 4 and @place is :unmarked and not @writer.is_full() =>
      consumed = @extend_phrase(input)
    :matching => {}
    :empty => {
      @phrase = input.first() else return Progress { consumed, written }
      @stage = :matching
      @place = @place.after(input[..1])
      proof takes_byte(@received, @is_marked, input[0])
      @received = proof_only(@received + [input[0]])
      consumed = 1
    }
    :ending if input.is_empty() => return Progress { consumed, written }
    :ending => input_after_end()
  }

  loop {
    invariant consumed <= input.size and @received == old @received + input[..consumed]
    invariant written <= output.size and @delivered == old @delivered + output[..written]
    invariant output[written..] == (old output)[written..]
    decreases input.size - consumed

    written += @drain(edit output[written..])
    if consumed == input.size or @writer.is_full() { return Progress { consumed, written } }

    run = @pack_run(input[consumed..], edit output[written..])
    consumed += run.consumed
    written += run.written
  }
}

// Takes as many bytes as extend the phrase, and returns how many that was.
inline fn CodeEncoder.extend_phrase(edit self, input: [u8]) -> Size {
  proved require @stage is :matching, @place is :unmarked
  claim result <= input.size and @received == old @received + input[..result]

  for at, byte in input {
    if @length == max_length { return at }
    longer = @trie.find(@phrase, byte) else return at
    proof takes_byte(@received, @is_marked, byte)
    @received = proof_only(@received + [byte])
    @phrase = u16(longer)
    @length += 1
  }

  input.size
}

fn input_after_end() -> never {
  panic("an encoder was given input after it was told to finish")
}

// Packs until the input runs out, the output is nearly full, the codes widen or it's time to judge
// the ratio. Being `simd` gets it the processor's newer shift instructions.
simd fn CodeEncoder.pack_run(edit self, input: [u8], edit output: [u8]) -> Progress {
  require input.size > 0, not @writer.is_full(), @writer.bit_count < 8 or output.size == 0
  proved require @stage is :matching
  claim 0 < result.consumed <= input.size and result.written <= output.size
  claim @received == old @received + input[..result.consumed]
  claim @delivered == old @delivered + output[..result.written]
  claim output[result.written..] == (old output)[result.written..]

  if @place is :in_command and input[0] == next_color_byte {
    @change_color()
    return Progress { consumed: 1, written: 0 }
  }

  run = input[..@place.run_size(input)]
  if @trie.is_rough {
    @pack_phrases(run, edit output, is_rough: true)
  } else {
    @pack_phrases(run, edit output, is_rough: false)
  }
}

// Each kind of dictionary gets its own copy of this loop.
inline fn CodeEncoder.pack_phrases(
  edit self,
  input: [u8],
  edit output: [u8],
  is_rough: Bool,
) -> Progress {
  require input.size > 0, not @writer.is_full(), @writer.bit_count < 8 or output.size == 0
  proved require @stage is :matching, is_rough == @trie.is_rough
  proved require is_run(@received, @is_marked, input)
  claim 0 < result.consumed <= input.size and result.written <= output.size
  claim @received == old @received + input[..result.consumed]
  claim @delivered == old @delivered + output[..result.written]
  claim output[result.written..] == (old output)[result.written..]

  width = code_width(@trie.count)
  same_width = if width == 9 { narrow_codes - @trie.count } else { Int.max_value() }
  limit = min(same_width, @watch.phrases_until_verdict())
  var at: Size = 0, written: Size = 0, writer = @writer, left = limit

  // The phrase may have started in an earlier piece. It can't go past `end`.
  var phrase: Phrase = @phrase, start = -Int(@length), end = min(input.size, start + max_length)
  var list: Link = @trie.list_for(phrase, input[0])
  spec var model = after_input(@received, @is_marked)
  loop {
    invariant at < input.size and start < at <= end and end == min(input.size, start + max_length)
    invariant written <= output.size and 0 < left <= limit
    invariant list == @trie.list_for(phrase, input[at])

    // These are the bytes that the run's phrases have covered.
    invariant 0 <= start + @length <= (limit - left) * max_length

    // The run ends before the codes widen.
    invariant width == code_width(@trie.count)
    invariant width == 10 or @trie.count + left <= narrow_codes

    // With any room for output, no whole byte is left waiting, as `drain_code` needs.
    invariant not writer.is_full() and (writer.bit_count < 8 or output.size == 0)

    // It keeps up with the model, apart from the watch.
    invariant model == after_input(@received + input[..at], @is_marked)
      and @trie.has(phrase)
      and is_rough == @trie.is_rough
    invariant phrase == model.code and at - start == model.length and @trie.entries == model.entries
    invariant @watch.is_behind(model.tally, limit - left, start + @length)
    invariant bits_in(@delivered + output[..written]) + writer.waiting() == model.bits
    invariant output[written..] == (old output)[written..]
    decreases left

    spec from = at
    if at < end and is_rough {
      at = @trie.follow_rough(edit phrase, edit list, input, at, end)
    } else if at < end {
      at = @trie.follow_smooth(edit phrase, list, input, at, end)
    }

    proof follows_phrase(@received, @is_marked, input, from, at, phrase)
    spec model = after_input(@received + input[..at], @is_marked)

    // Either the input has run out, or the phrase is as long as one can be.
    if at >= end {
      if at == input.size { break }
      @trie.skip_entry()
      list = @trie.list_at(input, at)
    }

    proof ends_phrase(@received, @is_marked, input, at)
    proof can_count_later(@watch, model.tally, limit - left, start + @length, model.length)
    writer.write(phrase, width)
    spec model = model.after_phrase(input[at])
    prove @trie.entries == model.entries
    prove bits_in(@delivered + output[..written]) + writer.waiting() == model.bits
    (phrase, start) = (input[at], at)
    at += 1
    left -= 1
    if written >= output.size - 1 { break }

    spec sent = output[..written]
    written += writer.drain_code(edit output[written..])
    prove @delivered + output[..written] == (@delivered + sent) + output[sent.size..written]
    proof bytes_join(@delivered + sent, output[sent.size..written])
    prove bits_in(@delivered + output[..written]) + writer.waiting() == model.bits
    if left == 0 or at >= input.size { break }
    if not is_rough { list = @trie.list_for(phrase, input[at]) }
    end = min(input.size, start + max_length)
  }

  prove after_input(@received + input[..at], @is_marked) == model.after_verdict()
  prove @watch.is_behind(model.tally, limit - left, start + @length)
  prove left < limit or not model.tally.has_slipped()
  if @watch.should_reset_after(limit - left, start + @length) {
    writer.write(reset_code, code_width(@trie.count))
    @trie.clear()
  }

  proof run_ends(@received, @is_marked, input, at)
  (@place, @earlier_phrase) = (@place.after(input[..at]), @phrase)
  (@phrase, @length, @writer) = (u16(phrase), u16(at - start), writer)
  @received = proof_only(@received + input[..at])
  @delivered = proof_only(@delivered + output[..written])
  Progress { consumed: at, written }
}

// Ends the stream, writes as much of what's left as fits, and returns the size written. Call it
// until `is_finished`.
pub fn Encoder.finish_some(edit self, edit output: [u8]) -> Size {
  claim never allocates
  claim never panics except [Outlet.panic_if_failed]
  claim terminates
  claim not @outlet.has_failed
  claim result <= output.size
  claim @received == old @received and @delivered == old @delivered + output[..result]
  claim output[result..] == (old output)[result..]

  // It never stops early, or stalls.
  claim result == output.size or @is_finished()
  claim if output.size > 0 and not old @is_finished() {
    @work_to_finish() < (old self).work_to_finish()
  }

  @outlet.panic_if_failed()
  var written = @codes.end(edit output)
  @checksum.add(output[..written])

  // There's only room left if the codes are all written, and so the checksum is known.
  trailer = @checksum.value.le_bytes()
  while written < output.size and @trailer_size < checksum_size {
    output[written] = trailer[@trailer_size]
    written += 1
    @trailer_size += 1
  }

  @delivered = proof_only(@delivered + output[..written])
  written
}

// Ends the codes, writes as much of what's left of them as fits, and returns the size written.
inline fn CodeEncoder.end(edit self, edit output: [u8]) -> Size {
  claim result <= output.size
  claim @received == old @received and @delivered == old @delivered + output[..result]
  claim output[result..] == (old output)[result..]
  claim result == output.size or @is_finished()

  written = @drain(edit output)
  if @stage is :ending or @writer.is_full() { return written }

  spec model = after_input(@received, @is_marked)
  var entries = @trie.count
  if @stage is :matching {
    @writer.write(@phrase, code_width(entries))

    // The decoder starts an entry for every phrase, even the last.
    entries = min(entries + 1, max_entries)
  }

  @writer.write(end_code, code_width(entries))
  prove bits_in(@delivered) + @writer.waiting() == model.ended()
  @writer.pad()
  @stage = :ending
  written + @drain(edit output[written..])
}

spec fn CodeEncoder.is_finished(self) -> Bool { @stage is :ending and @writer.bit_count == 0 }

// Whether the whole stream has been written, checksum and all, and no `send` has failed.
pub fn Encoder.is_finished(self) -> Bool {
  // However the input was cut, that stream is the one that the model gives for it.
  claim if result { packs_to(@received, @is_marked, @delivered) }

  @trailer_size == checksum_size and not @outlet.has_failed
}

// Writes as many of the waiting bytes as fit, and returns how many that was.
inline fn CodeEncoder.drain(edit self, edit output: [u8]) -> Size {
  claim result == min(old @writer.bit_count / 8, output.size)
    and @writer.bit_count == old @writer.bit_count - 8 * result
  claim @delivered == old @delivered + output[..result]
    and output[result..] == (old output)[result..]

  size = @writer.drain(edit output)
  @delivered = proof_only(@delivered + output[..size])
  size
}

// Holds the bits that haven't been written yet.
type CodeWriter { bits: u64 = 0, bit_count: Int = 0 } where 0 <= bit_count <= 60
  claim @bits < 1 << @bit_count

spec fn CodeWriter.waiting(self) -> [Bool] { bits_of(@bits, @bit_count) }

// A writer that isn't full has room for two more codes and padding, or for a change of color's
// three.
fn CodeWriter.is_full(self) -> Bool { @bit_count >= 32 }

inline fn CodeWriter.write(edit self, code: Code, width: Width) {
  // No code loses a bit, or spills into the next.
  require @bit_count + width <= 60
  proved require code < 1 << width
  claim @waiting() == (old self).waiting() + bits_of(u64(code), width)
    and @bit_count == old @bit_count + width

  proof words_join(@bits, @bit_count, u64(code), width)
  @bits |= u64(code) << @bit_count
  @bit_count += width
}

fn CodeWriter.pad(edit self) {
  spec padding = (8 - old @bit_count % 8) % 8

  require @bit_count <= 56
  claim @waiting() == (old self).waiting() + bits_of(0, padding)
    and @bit_count == old @bit_count + padding

  proof words_join(@bits, @bit_count, 0, padding)
  @bit_count = @bit_count.round_up(8)
}

// Writes as many whole bytes as fit, and returns how many that was.
fn CodeWriter.drain(edit self, edit output: [u8]) -> Size {
  claim result == min(old @bit_count / 8, output.size) and @bit_count == old @bit_count - 8 * result
  claim bits_in(output[..result]) + @waiting() == (old self).waiting()
  claim output[result..] == (old output)[result..]

  size = min(@bit_count / 8, output.size)
  for at in 0..size {
    output[at] = u8.wrap(@bits)
    @bits >>= 8
  }

  @bit_count -= 8 * size
  size
}

// Like `drain`, but with no branch, for a writer that has one code and at most part of a byte.
inline fn CodeWriter.drain_code(edit self, edit output: [u8]) -> Size {
  require output.size >= 2, 8 <= @bit_count < 24
  claim result == old @bit_count / 8 and @bit_count == old @bit_count % 8
  claim bits_in(output[..result]) + @waiting() == (old self).waiting()
  claim output[result..] == (old output)[result..]

  size = @bit_count >> 3
  output[size - 1] = u8.wrap(@bits >> 8)
  output[0] = u8.wrap(@bits)
  @bits >>= 8 * size
  @bit_count &= 7
  size
}
