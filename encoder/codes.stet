// Finds the design's phrases, and writes the stream's codes and their padding. These are the
// encoder's inner loops.

part of encoder

type CodeEncoder {
  trie: Trie,
  watch: RatioWatch,
  is_marked: ProofOnly<Bool>,
  // This field and the next fill the gap before `writer`, so they take no room here.
  place: Place,
  // While `place` is in a command, this is the phrase from before that command's first byte.
  earlier_phrase: StoredPhrase = 0,
  writer: CodeWriter,
  // A phrase isn't written until a byte comes that doesn't extend it. So the end of a piece decides
  // nothing, and the stream is the same however the input is cut.
  phrase: StoredPhrase = 0,
  length: StoredLength = 1,
  stage: Stage,
  received: ProofOnly<List<u8>> = proof_only([]),
  delivered: ProofOnly<List<u8>> = proof_only([]),
}
  claim @trie.has(@phrase)
  claim if @stage is :ending { @writer.bit_count % 8 == 0 }
  // It has got just as far as the model does with those bytes.
  claim @trie.entries == after_input(@received, @is_marked).entries
  claim @watch.is_behind(after_input(@received, @is_marked).tally, 0, 0)
  claim if @stage is :empty { @received.size == 0 and @length == 1 }
  claim if @stage is :matching {
    @phrase == after_input(@received, @is_marked).code
      and @length == after_input(@received, @is_marked).length
  }
  claim bits_in(@delivered) + @writer.waiting()
    == if @stage is :ending {
      packed_bits(@received, @is_marked)
    } else {
      after_input(@received, @is_marked).bits
    }
  claim @place == place_after(@received, @is_marked)
  claim if @place is :in_command and @length > 1 {
    @trie.has(@earlier_phrase)
      and @earlier_phrase == after_input(@received[..@received.size - 1], @is_marked).code
  }

type StoredPhrase = u16 where it < 256 or first_entry_code <= it < code_count
type StoredLength = u16 where 1 <= it <= max_length
type Stage = empty | matching | ending

inline fn CodeEncoder.pack(edit self, input: [u8], edit output: [u8]) -> Progress {
  claim result.consumed <= input.size and result.written <= output.size
  claim @received == old @received + input[..result.consumed]
  claim @delivered == old @delivered + output[..result.written]
  claim output[result.written..] == (old output)[result.written..]
  claim (@stage is :ending) == (old @stage is :ending)
  claim result.consumed == input.size or result.written == output.size
  claim if input.size > 0 and output.size > 0 {
    result.consumed > 0 or @writer.bit_count < old @writer.bit_count
  }

  var consumed: Size = 0, written: Size = 0
  match @stage {
    // A step or two usually just extend the phrase, which is less work than setting up a run.
    :matching if input.size <= 4 and @place is :unmarked and not @writer.is_full() =>
      consumed = @extend_phrase(input)
    :matching => {}
    :empty => {
      @phrase = input.first() else return Progress { consumed, written }
      @stage = :matching
      @place = @place.after(input[..1])
      proof takes_byte(@received, @is_marked, input[0])
      @received = proof_only(@received + [input[0]])
      consumed = 1
    }
    :ending if input.is_empty() => return Progress { consumed, written }
    :ending => input_after_end()
  }

  loop {
    invariant consumed <= input.size and @received == old @received + input[..consumed]
    invariant written <= output.size and @delivered == old @delivered + output[..written]
    invariant output[written..] == (old output)[written..]
    decreases input.size - consumed

    written += @drain(edit output[written..])
    if consumed == input.size or @writer.is_full() { return Progress { consumed, written } }

    run = @pack_run(input[consumed..], edit output[written..])
    consumed += run.consumed
    written += run.written
  }
}

// Takes as many bytes as extend the phrase, and returns how many that was.
inline fn CodeEncoder.extend_phrase(edit self, input: [u8]) -> Size {
  proved require @stage is :matching, @place is :unmarked
  claim result <= input.size and @received == old @received + input[..result]

  for at, byte in input {
    if @length == max_length { return at }
    longer = @trie.find(@phrase, byte) else return at
    proof takes_byte(@received, @is_marked, byte)
    @received = proof_only(@received + [byte])
    @phrase = u16(longer)
    @length += 1
  }

  input.size
}

fn input_after_end() -> never {
  panic("an encoder was given input after it was told to finish")
}

// Packs until the input runs out, the output is nearly full, the codes widen or it's time to judge
// the ratio. Being `simd` gets it the processor's newer shift instructions.
simd fn CodeEncoder.pack_run(edit self, input: [u8], edit output: [u8]) -> Progress {
  require input.size > 0, not @writer.is_full(), @writer.bit_count < 8 or output.size == 0
  proved require @stage is :matching
  claim 0 < result.consumed <= input.size and result.written <= output.size
  claim @received == old @received + input[..result.consumed]
  claim @delivered == old @delivered + output[..result.written]
  claim output[result.written..] == (old output)[result.written..]

  if @place is :in_command and input[0] == next_color_byte {
    @change_color()
    return Progress { consumed: 1, written: 0 }
  }

  run = input[..@place.run_size(input)]
  if @trie.is_rough {
    @pack_phrases(run, edit output, is_rough: true)
  } else {
    @pack_phrases(run, edit output, is_rough: false)
  }
}

// Each kind of dictionary gets its own copy of this loop.
inline fn CodeEncoder.pack_phrases(
  edit self,
  input: [u8],
  edit output: [u8],
  is_rough: Bool,
) -> Progress {
  require input.size > 0, not @writer.is_full(), @writer.bit_count < 8 or output.size == 0
  proved require @stage is :matching, is_rough == @trie.is_rough
  proved require is_run(@received, @is_marked, input)
  claim 0 < result.consumed <= input.size and result.written <= output.size
  claim @received == old @received + input[..result.consumed]
  claim @delivered == old @delivered + output[..result.written]
  claim output[result.written..] == (old output)[result.written..]

  width = code_width(@trie.count)
  same_width = if width == 9 { narrow_codes - @trie.count } else { Int.max_value() }
  limit = min(same_width, @watch.phrases_until_verdict())
  var at: Size = 0, written: Size = 0, writer = @writer, left = limit

  // The phrase may have started in an earlier piece. It can't go past `end`.
  var phrase: Phrase = @phrase, start = -Int(@length), end = min(input.size, start + max_length)
  var list: Link = @trie.list_for(phrase, input[0])
  spec var model = after_input(@received, @is_marked)
  loop {
    invariant at < input.size and start < at <= end and end == min(input.size, start + max_length)
    invariant written <= output.size and 0 < left <= limit
    invariant list == @trie.list_for(phrase, input[at])

    // These are the bytes that the run's phrases have covered.
    invariant 0 <= start + @length <= (limit - left) * max_length

    // The run ends before the codes widen.
    invariant width == code_width(@trie.count)
    invariant width == 10 or @trie.count + left <= narrow_codes

    // With any room for output, no whole byte is left waiting, as `drain_code` needs.
    invariant not writer.is_full() and (writer.bit_count < 8 or output.size == 0)

    // It keeps up with the model, apart from the watch.
    invariant model == after_input(@received + input[..at], @is_marked)
      and @trie.has(phrase)
      and is_rough == @trie.is_rough
    invariant phrase == model.code and at - start == model.length and @trie.entries == model.entries
    invariant @watch.is_behind(model.tally, limit - left, start + @length)
    invariant bits_in(@delivered + output[..written]) + writer.waiting() == model.bits
    invariant output[written..] == (old output)[written..]
    decreases left

    spec from = at
    if at < end and is_rough {
      at = @trie.follow_rough(edit phrase, edit list, input, at, end)
    } else if at < end {
      at = @trie.follow_smooth(edit phrase, list, input, at, end)
    }

    proof follows_phrase(@received, @is_marked, input, from, at, phrase)
    spec model = after_input(@received + input[..at], @is_marked)

    // Either the input has run out, or the phrase is as long as one can be.
    if at >= end {
      if at == input.size { break }
      @trie.skip_entry()
      list = @trie.list_at(input, at)
    }

    proof ends_phrase(@received, @is_marked, input, at)
    proof can_count_later(@watch, model.tally, limit - left, start + @length, model.length)
    writer.write(phrase, width)
    spec model = model.after_phrase(input[at])
    prove @trie.entries == model.entries
    prove bits_in(@delivered + output[..written]) + writer.waiting() == model.bits
    (phrase, start) = (input[at], at)
    at += 1
    left -= 1
    if written >= output.size - 1 { break }

    spec sent = output[..written]
    written += writer.drain_code(edit output[written..])
    prove @delivered + output[..written] == (@delivered + sent) + output[sent.size..written]
    proof bytes_join(@delivered + sent, output[sent.size..written])
    prove bits_in(@delivered + output[..written]) + writer.waiting() == model.bits
    if left == 0 or at >= input.size { break }
    if not is_rough { list = @trie.list_for(phrase, input[at]) }
    end = min(input.size, start + max_length)
  }

  prove after_input(@received + input[..at], @is_marked) == model.after_verdict()
  prove @watch.is_behind(model.tally, limit - left, start + @length)
  prove left < limit or not model.tally.is_reset_due()
  if @watch.should_reset_after(limit - left, start + @length) {
    writer.write(reset_code, code_width(@trie.count))
    @trie.clear()
  }

  proof run_ends(@received, @is_marked, input, at)
  (@place, @earlier_phrase) = (@place.after(input[..at]), @phrase)
  (@phrase, @length, @writer) = (u16(phrase), u16(at - start), writer)
  @received = proof_only(@received + input[..at])
  @delivered = proof_only(@delivered + output[..written])
  Progress { consumed: at, written }
}

// Ends the codes, writes as much of what's left of them as fits, and returns the size written.
inline fn CodeEncoder.end(edit self, edit output: [u8]) -> Size {
  claim result <= output.size
  claim @received == old @received and @delivered == old @delivered + output[..result]
  claim output[result..] == (old output)[result..]
  claim result == output.size or @is_finished()

  written = @drain(edit output)
  if @stage is :ending or @writer.is_full() { return written }

  spec model = after_input(@received, @is_marked)
  var entries = @trie.count
  if @stage is :matching { entries = @writer.write_last_phrase(@phrase, entries) }
  @writer.write(end_code, code_width(entries))
  prove bits_in(@delivered) + @writer.waiting() == model.ended()
  @writer.pad()
  @stage = :ending
  written + @drain(edit output[written..])
}

spec fn CodeEncoder.is_finished(self) -> Bool { @stage is :ending and @writer.bit_count == 0 }

// Writes as many of the waiting bytes as fit, and returns how many that was.
inline fn CodeEncoder.drain(edit self, edit output: [u8]) -> Size {
  claim result == min(old @writer.bit_count / 8, output.size)
    and @writer.bit_count == old @writer.bit_count - 8 * result
  claim @delivered == old @delivered + output[..result]
    and output[result..] == (old output)[result..]

  size = @writer.drain(edit output)
  @delivered = proof_only(@delivered + output[..size])
  size
}
