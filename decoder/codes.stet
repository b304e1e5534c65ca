// Reads the stream's codes and their padding, and turns them into phrases. These are the decoder's
// inner loops.

part of decoder

type CodeDecoder {
  phrases: Phrases,
  reader: CodeReader,
  last_reset: Reset,
  // The design's position at the first held byte, and at the first byte that isn't skipped.
  position: Count,
  first_wanted: Count,
  held: Held,
  stage: Stage,
  start: ProofOnly<Start>,
  // All that its calls have consumed, skipped and written, and the bits of the whole codes in that
  // input.
  received: ProofOnly<List<u8>> = proof_only([]),
  skipped: ProofOnly<List<u8>> = proof_only([]),
  delivered: ProofOnly<List<u8>> = proof_only([]),
  used: ProofOnly<List<Bool>> = proof_only([]),
}
  // No whole code is left waiting, so nothing is read ahead.
  claim @reader.bit_count < code_width(@phrases.count())
  claim if @stage is not :reading { @reader.bit_count < 8 and @held.size() == 0 }
  // It has got just as far as the model does with those bytes.
  claim @reader.offset == @start.mark.offset + @received.size
  claim @start.mark.bits_with(@received) == @used + @reader.waiting()
  claim is_state_after(
    @used,
    @phrases.seen,
    @skipped + @delivered + @held.owed(),
    @last_reset.codes,
    @stage,
  )
  claim @last_reset.received.is_prefix_of(@received) and @last_reset.follows(@start.mark)
  claim @last_reset.position <= @position
  // It skips just the bytes before its position.
  claim @first_wanted == @start.position
  claim @position == @start.mark.position + @skipped.size + @delivered.size
  claim @start.mark.position + @skipped.size == min(@position, @first_wanted)

type Stage = reading | ended | hit_impossible_code

// The design's position at a reset code, and the reader just after that code.
type Reset {
  position: Count,
  reader: CodeReader,
  // The input and the reset codes up to there.
  received: ProofOnly<List<u8>> = proof_only([]),
  codes: ProofOnly<List<ResetCode>> = proof_only([]),
} where reader.bit_count < 8

type Count = Int where it >= 0

// Unpacks until the input runs out, the output is full or the codes stop.
inline fn CodeDecoder.unpack(edit self, input: [u8], edit output: [u8]) -> Progress {
  proved require if @is_skipping() { @held.size() == 0 }
  claim if @is_skipping() { @held.size() == 0 }
  claim @last_reset.received == old @last_reset.received
    or @last_reset.received.size > old @received.size
  claim @start == old @start and result.consumed <= input.size and result.written <= output.size
  claim @received == old @received + input[..result.consumed]
  claim @delivered == old @delivered + output[..result.written]
  claim output[result.written..] == (old output)[result.written..]
  claim result.written == output.size
    or (@held.size() == 0 and (result.consumed == input.size or @stage is not :reading))
  claim if result.consumed == 0 { @held.size() == (old @held).size() - result.written }
  claim if old @stage is not :reading {
    result.consumed == 0 and @stage == old @stage and @position == old @position
  }

  var consumed: Size = 0, written: Size = 0
  loop {
    invariant if consumed == 0 {
      written == 0
        and @held.size() == (old @held).size()
        and @stage == old @stage
        and @position == old @position
    }

    invariant @last_reset.received == old @last_reset.received
      or @last_reset.received.size > old @received.size

    // Whichever path took each code, the decoder's record is of just what this call has done.
    invariant @received == old @received + input[..consumed]
    invariant @delivered == old @delivered + output[..written]
    invariant output[written..] == (old output)[written..]
    decreases input.size - consumed

    run_size = @unpack_run(input[consumed..], output.size - written)
    consumed += run_size
    written += @release(edit output[written..])
    if @held.size() > 0 or @stage is not :reading { break }
    if run_size == 0 and not @unpack_code(input, edit consumed) { break }
  }

  Progress { consumed, written }
}

fn CodeDecoder.is_skipping(self) -> Bool { @position < @first_wanted }

// Drops the held bytes that aren't wanted, writes as many of the rest as fit, and returns how many
// it wrote.
inline fn CodeDecoder.release(edit self, edit output: [u8]) -> Size {
  spec wanted = max((old @held).size() - max(old @first_wanted - old @position, 0), 0)

  claim result == min(wanted, output.size) and @held.size() == wanted - result
  claim @position == old @position + (old @held).size() - @held.size()
  claim @delivered == old @delivered + output[..result]
    and output[result..] == (old output)[result..]
  claim @received == old @received and @stage == old @stage

  // With small pieces, most calls have nothing to release.
  if @held.size() == 0 { return 0 }

  if @is_skipping() {
    skipped = min(@held.size(), @first_wanted - @position)
    @skipped = proof_only(@skipped + @held.owed()[..skipped])
    @held.start += u16(skipped)
    @position += skipped
  }

  size = @held.release(edit output)
  @position = count_after(@position, size)
  @delivered = proof_only(@delivered + output[..size])
  size
}

// Handles any one code, from `input[at..]`. Returns false if the input ran out first.
inline fn CodeDecoder.unpack_code(edit self, input: [u8], edit at: Size) -> Bool {
  require at <= input.size
  proved require @stage is :reading, @held.size() == 0
  claim old at <= at <= input.size
  claim if result {
    at > old at
  } else {
    at == input.size and @stage is :reading and @held.size() == 0
  }

  claim @received == old @received + input[old at..at] and @delivered == old @delivered
  claim @last_reset.received == old @last_reset.received
    or @last_reset.received.size > old @received.size

  width = code_width(@phrases.count())
  next = @reader.read(input, edit at, width)
  proof bytes_join(@received, input[old at..at])
  @received = proof_only(@received + input[old at..at])
  code = next else return false
  proof reads_code(@used, code)
  @used = proof_only(@used + bits_of(u64(code), width))
  if code == reset_code {
    @phrases.clear()
    @last_reset = Reset {
      position: @position,
      reader: @reader,
      received: proof_only(@received),
      codes: proof_only(after_bits(@used).resets),
    }
  } else if code == end_code {
    @stage = :ended
  } else if @phrases.expand(code, edit @held.bytes[..max_length]) is some(length) {
    (@held.start, @held.end) = (u16(max_length - length), max_length)
  } else {
    @stage = :hit_impossible_code
  }

  true
}

// Unpacks the codes of short phrases, until it holds more than `room` bytes or has no more space,
// and returns how much input that took. It leaves any other code, and the input's last few bytes,
// to `unpack_code`. Being `simd` gets it the processor's newer shift instructions.
simd fn CodeDecoder.unpack_run(edit self, input: [u8], room: Size) -> Size {
  claim result <= input.size and @stage == old @stage
  claim if result == 0 { @held.size() == (old @held).size() }
  claim @received == old @received + input[..result] and @delivered == old @delivered

  if @stage is not :reading or input.size < 4 or @held.size() > min(room, overrun) { return 0 }

  // A panic from here would be the deepest call, so an offset's overflow is left to `unpack_code`.
  if @reader.offset > Int.max_value() - input.size { return 0 }

  @held.move_to_front()
  limit = min(Int(@held.start) + room, max_length)
  width = code_width(@phrases.count())
  mask = (1 << width) - 1

  // These count bits from the start of the input. A run ends where the codes widen.
  var at = -Int(@reader.bit_count), end = 8 * (input.size - 3)
  if width == 9 { end = min(end, at + 9 * (narrow_codes - @phrases.count())) }

  var bits = (input.load_le32(0) <<% @reader.bit_count) | @reader.bits
  var filled: HeldOffset = @held.end
  spec all = @reader.waiting() + bits_in(input)
  proof first_load_has_code(@reader, input, width)
  loop {
    invariant -@reader.bit_count <= at < end and @held.start <= filled <= limit
    invariant width == code_width(@phrases.count())
    invariant width == 10 or end <= at + 9 * (narrow_codes - @phrases.count())
    invariant bits_of(u64(Int(bits) & mask), width)
      == all[at + @reader.bit_count..at + @reader.bit_count + width]
    invariant @used == old @used + all[..at + @reader.bit_count]
    invariant is_state_after(
      @used,
      @phrases.seen,
      @skipped + @delivered + @held.bytes[@held.start..filled],
      @last_reset.codes,
      :reading,
    )
    invariant at > 0 or (at == -@reader.bit_count and filled == @held.end)
    decreases end - at

    code = Int(bits) & mask
    spec owed = @held.bytes[@held.start..filled]
    spec phrase_start = filled
    filled += @phrases.expand_short(code, edit @held.bytes[filled..]) else break
    prove @held.bytes[@held.start..filled] == owed + @held.bytes[phrase_start..filled]
    proof reads_code(@used, code)
    @used = proof_only(@used + bits_of(u64(code), width))
    at += width
    if at >= end or filled > limit { break }
    bits = input.load_le32(at / 8) >> (at % 8)
    proof load_has_code(input, at, width)
  }

  @held.end = u16(filled)
  if at <= 0 { return 0 }

  size = @reader.skip_to(input, at)
  proof bytes_join(@received, input[..size])
  prove bits_in(input[..size]) == bits_in(input)[..at] + @reader.waiting()
  @received = proof_only(@received + input[..size])
  size
}

fn count_after(count: Int, size: Size) -> Int {
  count.checked_add(size) else panic("no stream or design has 2^63 bytes")
}
