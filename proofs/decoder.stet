// How a decoder's state, and the words that it reads, match the model.

part of decoder

// Whether the model uses up these bits, and is left with these phrases and this output.
spec fn is_state_after(bits: [Bool], phrases: [List<u8>], output: [u8], stage: Stage) -> Bool {
  model = after_bits(bits)
  model.bits_read == bits.size
    and model.phrases == phrases
    and model.output == output
    and match stage {
      :reading => model.stop is none
      :ended => model.stop is some(:end_code)
      :hit_impossible_code => model.stop is some(:impossible_code)
    }
}

proof fn matches_model(decoder: Decoder, more: [u8]) {
  spec stream = decoder.received
  spec size = decoder.received.size

  claim decoder.delivered + decoder.codes.held.owed() == unpacked(stream)
  claim if decoder.codes.stage is not :reading { decoder.delivered == unpacked(stream + more) }
  claim match decoder.codes.stage {
    :reading => ending(stream) == :ended_early
    :ended if not decoder.trailer.is_whole() => ending(stream) == :ended_early
    :ended if decoder.has_wrong_checksum() =>
      ending(stream) == :wrong_checksum(size - 1) and ending(stream + more) == ending(stream)
    :ended =>
      ending(stream) == :complete and (more.size == 0 or ending(stream + more) == :trailing(size))
    :hit_impossible_code =>
      ending(stream) == :impossible_code(size - 1) and ending(stream + more) == ending(stream)
  }

  ignores_rest(decoder.codes.used, decoder.codes.reader.waiting())
  if decoder.codes.stage is not :reading {
    bytes_join(decoder.codes.received, decoder.trailer.arrived())
    ignores_rest(bits_in(decoder.codes.received), bits_in(decoder.trailer.arrived()))
    bytes_join(stream, more)
    ignores_rest(bits_in(stream), bits_in(more))
  }
}

proof fn takes_byte(bits: u32, count: Int, input: [u8], start: Int, at: Int) {
  require 0 <= count < 10, bits < 1 << count, 0 <= start <= at < input.size

  spec word = bits | (u32(input[at]) <<% count)

  claim word < 1 << (count + 8)
  claim bits_of(word, count + 8) == bits_of(bits, count) + bits_of(input[at], 8)
  claim bits_in(input[start..at + 1]) == bits_in(input[start..at]) + bits_of(input[at], 8)

  words_join(bits, count, input[at], 8)
}

proof fn takes_code(bits: u32, count: Int, width: Width) {
  require width <= count < 18, bits < 1 << count

  spec code = Int(bits) & ((1 << width) - 1)

  claim bits_of(bits, count) == bits_of(u64(code), width) + bits_of(bits >> width, count - width)
  claim bits >> width < 1 << (count - width)
}

proof fn mask_keeps_code(bits: u32, width: Width) {
  spec code = Int(bits) & ((1 << width) - 1)

  claim 0 <= code < 1 << width and bits_of(u64(code), width) == bits_of(bits, width)
}

proof fn load_has_bits(input: [u8], at: Int) {
  require 0 <= at, at + 4 <= input.size
  claim every i in 0..32 {
    has_bit(input.load_le32(at), i) == bits_in(input)[8 * at + i]
  }
}

proof fn load_has_code(input: [u8], at: Int, width: Width) {
  require 0 <= at < 8 * (input.size - 3)

  spec bits = input.load_le32(at / 8) >> (at % 8)

  claim bits_of(u64(Int(bits) & ((1 << width) - 1)), width) == bits_in(input)[at..at + width]

  load_has_bits(input, at / 8)
}

proof fn first_load_has_code(reader: CodeReader, input: [u8], width: Width) {
  require input.size >= 4, reader.bit_count < width

  spec bits = (input.load_le32(0) <<% reader.bit_count) | reader.bits

  claim bits_of(u64(Int(bits) & ((1 << width) - 1)), width)
    == (reader.waiting() + bits_in(input))[..width]

  mask_keeps_code(bits, width)
}
