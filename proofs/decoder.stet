// How a decoder's state, and the words that it reads, match the model.

part of decoder

// Whether the model uses up these bits, and is left with these phrases, output and resets.
spec fn is_state_after(
  bits: [Bool],
  phrases: [List<u8>],
  output: [u8],
  resets: [ResetCode],
  stage: Stage,
) -> Bool {
  model = after_bits(bits)
  model.bits_read == bits.size
    and model.phrases == phrases
    and model.output == output
    and model.resets == resets
    and match stage {
      :reading => model.stop is none
      :ended => model.stop is some(:end_code)
      :hit_impossible_code => model.stop is some(:impossible_code)
    }
}

// Whether it's where the last of its codes ends, or else at the mark that the decoder started from.
spec fn Reset.follows(self, mark: Mark) -> Bool {
  bits = mark.bits_with(@received)
  last = @codes.last() else ResetCode { position: 0, end: 0 }
  (@codes.size == 0) == (@received.size == 0)
    and @position == mark.position + last.position
    and @reader.offset == mark.offset + @received.size
    and 0 <= last.end == bits.size - @reader.bit_count
    and @reader.waiting() == bits[last.end..]
}

proof fn reads_as_model(decoder: Decoder) {
  claim decoder.start.mark.read(decoder.received) == after_bits(decoder.codes.used)

  mark = decoder.start.mark
  ignores_rest(decoder.codes.used, decoder.codes.reader.waiting())
  if decoder.codes.stage is not :reading {
    bytes_join(decoder.codes.received, decoder.trailer.arrived())
    ignores_rest(mark.bits_with(decoder.codes.received), bits_in(decoder.trailer.arrived()))
  }
}

proof fn has_last_mark(decoder: Decoder) {
  spec reset = decoder.codes.last_reset

  claim decoder.start.mark.last_in(decoder.received) == Mark {
    position: reset.position,
    offset: reset.reader.offset,
    checksum: decoder.checksum_at_reset,
    bits: reset.reader.waiting(),
  }

  reads_as_model(decoder)
  if reset.codes.last() is some(last) {
    more = decoder.received[reset.received.size..]
    prove decoder.received == reset.received + more
    mark_stays(decoder.start.mark, reset.received, more, last)
    prove decoder.start.mark.bytes_to(last.end) == reset.received.size
  }
}

proof fn matches_model(decoder: Decoder, more: [u8]) {
  spec start = decoder.start
  spec stream = decoder.received
  spec end = start.mark.offset + stream.size
  spec so_far = start.ending(stream)
  spec later = start.ending(stream + more)

  claim decoder.delivered + decoder.codes.held.owed() == start.unpacked(stream)
  claim if decoder.codes.stage is not :reading {
    decoder.delivered == start.unpacked(stream + more)
  }

  claim match decoder.codes.stage {
    :reading => so_far == :ended_early
    :ended if not decoder.trailer.is_whole() => so_far == :ended_early
    :ended if decoder.has_wrong_checksum() => so_far == :wrong_checksum(end - 1) and later == so_far
    :ended if decoder.is_too_short() =>
      so_far == :too_short(decoder.codes.position) and later == so_far
    :ended => so_far == :complete and (more.size == 0 or later == :trailing(end))
    :hit_impossible_code => so_far == :impossible_code(end - 1) and later == so_far
  }

  reads_as_model(decoder)
  if decoder.codes.stage is not :reading {
    bytes_join(stream, more)
    prove start.mark.bits_with(stream + more) == start.mark.bits_with(stream) + bits_in(more)
    ignores_rest(start.mark.bits_with(stream), bits_in(more))
  }
}

proof fn takes_byte(bits: u32, count: Int, input: [u8], start: Int, at: Int) {
  require 0 <= count < 10, bits < 1 << count, 0 <= start <= at < input.size

  spec word = bits | (u32(input[at]) <<% count)

  claim word < 1 << (count + 8)
  claim bits_of(word, count + 8) == bits_of(bits, count) + bits_of(input[at], 8)
  claim bits_in(input[start..at + 1]) == bits_in(input[start..at]) + bits_of(input[at], 8)
}

proof fn mask_keeps_code(bits: u32, width: Width) {
  spec code = Int(bits) & ((1 << width) - 1)

  claim 0 <= code < 1 << width and bits_of(u64(code), width) == bits_of(bits, width)
}

proof fn load_has_bits(input: [u8], at: Int) {
  require 0 <= at, at + 4 <= input.size
  claim every i in 0..32 {
    has_bit(input.load_le32(at), i) == bits_in(input)[8 * at + i]
  }
}

proof fn load_has_code(input: [u8], at: Int, width: Width) {
  require 0 <= at < 8 * (input.size - 3)

  spec bits = input.load_le32(at / 8) >> (at % 8)

  claim bits_of(u64(Int(bits) & ((1 << width) - 1)), width) == bits_in(input)[at..at + width]

  load_has_bits(input, at / 8)
}

proof fn first_load_has_code(reader: CodeReader, input: [u8], width: Width) {
  require input.size >= 4, reader.bit_count < width

  spec bits = (input.load_le32(0) <<% reader.bit_count) | reader.bits

  claim bits_of(u64(Int(bits) & ((1 << width) - 1)), width)
    == (reader.waiting() + bits_in(input))[..width]

  mask_keeps_code(bits, width)
}
