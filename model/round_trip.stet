// Proves that the model's unpacking undoes its packing.

import ./bits { bits_in, bits_of, bytes_join }
import ./packing { Entry, Packer, after_input, code_bits, is_color_change, longer_code, packs_to }
import ./unpacking {
  ResetCode, Unpacker, after_bits, ending, entry, ignores_rest, is_phrase_code, phrase_for,
  reads_code, unpacked,
}

pub proof fn a_design_comes_back(design: [u8], is_marked: Bool, stream: [u8]) {
  require packs_to(design, is_marked, stream)
  claim ending(stream) is :complete and unpacked(stream) == design
  claim after_bits(bits_in(stream)).resets == after_bits(after_input(design, is_marked).bits).resets

  packer = after_input(design, is_marked)
  stays_in_step(design, is_marked)
  if packer.length > 0 {
    reads_phrase(packer, design)
    reads_code(packer.bits + code_bits(packer.code, packer.tally.phrases), 257)
  }

  bits = packer.ended()
  reader = after_bits(bits)
  prove reader.stop is some(:end_code) and reader.bits_read == bits.size
  ignores_rest(bits, bits_of(0, (8 - bits.size % 8) % 8))
  size = stream.size - 4
  prove stream == stream[..size] + stream[size..]
  bytes_join(stream[..size], stream[size..])
  ignores_rest(bits_in(stream[..size]), bits_in(stream[size..]))
  prove after_bits(bits_in(stream)) == reader
  prove (bits.size + 7) / 8 == size
}

// Returns how many of the resets that it has written have this position.
pub spec fn resets_at(packer: Packer, position: Int) -> Int {
  after_bits(packer.bits).resets.count(reset => reset.position == position)
}

// A byte can only add a reset just before itself.
pub proof fn resets_after_byte(design: [u8], byte: u8, at: Int) {
  spec packer = after_input(design, true)

  require at != design.size or at == 0

  claim resets_at(packer.after_byte(byte), at) == resets_at(packer, at)

  stays_in_step(design, true)
  if packer.length > 0 {
    ends_phrase(packer, design, byte)
    obeys_reset(packer.after_phrase(byte), design + [byte])
  }
}

// A change of color adds one there, unless that's the start.
pub proof fn resets_after_change(design: [u8], at: Int) {
  spec packer = after_input(design, true)

  claim resets_at(packer.after_color_change(), at)
    == resets_at(packer, at) + Int(at == design.size and at > 0)

  stays_in_step(design, true)
  changes_color(packer, design)
}

// The packer is a phrase ahead of whoever reads its bits. So it knows the last byte of the newest
// entry, which is the first of that phrase.
spec fn is_in_step(packer: Packer, design: [u8]) -> Bool {
  reader = after_bits(packer.bits)
  start = design.size - packer.length
  reader.stop is none
    and reader.bits_read == packer.bits.size
    and reader.phrases.size == packer.tally.phrases
    and packer.entries.size == min(packer.tally.phrases, 766)
    and 0 <= packer.length <= min(design.size, 256)
    and reader.output == design[..start]
    and if packer.length == 0 {
      design.size == 0 and packer.tally.phrases == 0
    } else {
      stands_for(packer.code, reader.phrases + [design[start..]], reader.phrases.size)
        and has_entries(packer.entries, reader.phrases + [design[start..]])
    }
}

// Whether the code stands for phrase n, by the entries that came before that.
spec fn stands_for(code: Int, phrases: [List<u8>], n: Int) -> Bool {
  0 <= n < phrases.size
    and (0 <= code < 256 or 258 <= code < 258 + min(n, 766))
    and phrase_for(code, phrases) == phrases[n]
}

spec fn has_entries(entries: [Entry], phrases: [List<u8>]) -> Bool {
  entries.size < phrases.size
    and (every phrase in phrases { phrase.size > 0 })
    and every n in 0..entries.size {
      entries[n].prefix == -1
        or (stands_for(entries[n].prefix, phrases, n) and entries[n].byte == phrases[n + 1][0])
    }
}

proof fn stays_in_step(design: [u8], is_marked: Bool) {
  claim is_in_step(after_input(design, is_marked), design)
  decreases design.size

  if is_marked and is_color_change(design, design.size - 2) {
    before = design[..design.size - 2]
    stays_in_step(before, is_marked)
    changes_color(after_input(before, is_marked), before)
  } else if design.last() is some(byte) {
    before = design[..design.size - 1]
    stays_in_step(before, is_marked)
    takes_byte(after_input(before, is_marked), before, byte)
  }
}

proof fn takes_byte(packer: Packer, design: [u8], byte: u8) {
  require is_in_step(packer, design)
  claim is_in_step(packer.after_byte(byte), design + [byte])

  if packer.length == 256
      or (packer.length > 0 and longer_code(packer.entries, packer.code, byte) is none) {
    ends_phrase(packer, design, byte)
    obeys_reset(packer.after_phrase(byte), design + [byte])
  }
}

proof fn changes_color(packer: Packer, design: [u8]) {
  spec resets = after_bits(packer.bits).resets
  spec end = packer.after_phrase(0x80).after_reset().bits.size

  require is_in_step(packer, design)

  claim is_in_step(packer.after_color_change(), design + [0x80] + [3])
  claim after_bits(packer.after_color_change().bits).resets
    == if design.size == 0 { resets } else { resets + [ResetCode { position: design.size, end }] }

  if packer.length == 0 {
    takes_byte(packer, design, 0x80)
  } else {
    ends_phrase(packer, design, 0x80)
    obeys_reset(packer.after_phrase(0x80), design + [0x80])
  }
}

proof fn ends_phrase(packer: Packer, design: [u8], byte: u8) {
  require is_in_step(packer, design), packer.length > 0
  claim is_in_step(packer.after_phrase(byte), design + [byte])
  claim after_bits(packer.after_phrase(byte).bits).resets == after_bits(packer.bits).resets

  phrases = after_bits(packer.bits).phrases + [design[design.size - packer.length..]]
  reads_phrase(packer, design)
  keeps_entries(packer.entries, phrases, phrases + [[byte]])
  prove stands_for(packer.code, phrases + [[byte]], phrases.size - 1)
}

proof fn obeys_reset(packer: Packer, design: [u8]) {
  require is_in_step(packer, design), packer.length == 1, packer.code < 256
  claim is_in_step(packer.after_reset(), design)
  claim after_bits(packer.after_reset().bits).resets
    == after_bits(packer.bits).resets
      + [ResetCode { position: design.size - 1, end: packer.after_reset().bits.size }]

  reads_code(packer.bits, 256)
}

proof fn reads_phrase(packer: Packer, design: [u8]) {
  spec bits = packer.bits + code_bits(packer.code, packer.tally.phrases)

  require is_in_step(packer, design), packer.length > 0

  claim after_bits(bits) == Unpacker {
    phrases: after_bits(packer.bits).phrases + [design[design.size - packer.length..]],
    output: design,
    bits_read: bits.size,
    resets: after_bits(packer.bits).resets,
  }

  seen = after_bits(packer.bits).phrases
  phrase = design[design.size - packer.length..]

  // If the code is the newest entry's, the phrase starts as the one before it does.
  prove if packer.code - 258 == seen.size - 1 and packer.code >= 258 {
    phrase[0] == seen[seen.size - 1][0]
  }

  reads_code(packer.bits, packer.code)
}

// The last phrase may grow, or another may follow it.
proof fn keeps_entries(entries: [Entry], phrases: [List<u8>], later: [List<u8>]) {
  require has_entries(entries, phrases), later.size >= phrases.size
  require every phrase in later { phrase.size > 0 }
  require every n in 0..phrases.size - 1 { later[n] == phrases[n] }
  require later[phrases.size - 1][0] == phrases[phrases.size - 1][0]
  claim has_entries(entries, later)
  claim every n in 0..phrases.size - 1 { entry(later, n) == entry(phrases, n) }
}
