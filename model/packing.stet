// What any bytes pack to, as the claims mean it. It's only for proofs.
//
// It's written from format.stet's description and the rules for starting afresh in docs/streams.md,
// and shares no code or constant with the package. It takes one byte or one change of color at a
// time, so it knows nothing of pieces or buffers.

import ./bits { bits_in, bits_of, same_bits_are_same_bytes }
import ./unpacking { checksum_for, width_after }

// An entry is the phrase that has this code, plus this byte.
pub spec data Entry { prefix: Int, byte: u8 }

// This takes up the code of an entry that would be too long. No search ever matches it.
pub spec fn unusable_entry() -> Entry { Entry { prefix: -1, byte: 0 } }

pub spec fn with_entry(entries: [Entry], entry: Entry) -> [Entry] {
  if entries.size < 766 { entries + [entry] } else { entries }
}

// Returns the code for the phrase plus the byte.
pub spec fn longer_code(entries: [Entry], code: Int, byte: u8) -> Int? {
  n = entries.find(Entry { prefix: code, byte }) else return none
  258 + n
}

// Returns the code for the phrase plus all the bytes.
pub spec fn code_after(entries: [Entry], code: Int, bytes: [u8]) -> Int? {
  opaque

  last = bytes.last() else return code
  shorter = code_after(entries, code, bytes[..bytes.size - 1]) else return none
  longer_code(entries, shorter, last)
}

// The phrases since the last reset, the bytes that they covered, and those of the latest window.
pub spec data Tally { phrases: Int = 0, bytes: Int = 0, recent: Int = 0 }

pub spec fn Tally.after_phrase(self, length: Int) -> Tally {
  recent = if @phrases % 32 == 0 { length } else { @recent + length }
  Tally { phrases: @phrases + 1, bytes: @bytes + length, recent }
}

pub spec fn Tally.is_reset_due(self) -> Bool {
  if @phrases < 766 or @phrases % 32 != 0 { return false }

  is_below_average = 8 * @recent * (@phrases / 32) < 7 * @bytes
  is_below_average or @recent <= 40 or @phrases >= 4096
}

pub spec data Packer {
  entries: List<Entry> = [],
  tally: Tally = Tally {},
  // The phrase that hasn't been written yet, which is empty only before the first byte.
  code: Int = 0,
  length: Int = 0,
  bits: List<Bool> = [],
}

pub spec fn code_bits(code: Int, phrases: Int) -> [Bool] {
  bits_of(u64.wrap(code), width_after(phrases))
}

pub spec fn Packer.after_byte(self, byte: u8) -> Packer {
  if @length == 0 { return Packer { ..self, code: byte, length: 1 } }
  if @length < 256 and longer_code(@entries, @code, byte) is some(code) {
    return Packer { ..self, code, length: @length + 1 }
  }

  @after_phrase(byte).after_verdict()
}

// Writes the phrase, and starts the next with this byte.
pub spec fn Packer.after_phrase(self, byte: u8) -> Packer {
  entry = if @length < 256 { Entry { prefix: @code, byte } } else { unusable_entry() }
  Packer {
    entries: with_entry(@entries, entry),
    tally: @tally.after_phrase(@length),
    code: byte,
    length: 1,
    bits: @bits + code_bits(@code, @tally.phrases),
  }
}

pub spec fn Packer.after_verdict(self) -> Packer {
  if @tally.is_reset_due() { @after_reset() } else { self }
}

pub spec fn Packer.after_reset(self) -> Packer {
  Packer { ..self, entries: [], tally: Tally {}, bits: @bits + code_bits(256, @tally.phrases) }
}

pub spec fn is_color_change(design: [u8], at: Int) -> Bool {
  0 <= at <= design.size - 2 and at % 2 == 0 and design[at] == 0x80 and design[at + 1] == 3
}

// Ends the phrase just before the step, and writes one reset whether or not the ratio has slipped.
// The design's start needs none.
pub spec fn Packer.after_color_change(self) -> Packer {
  started = if @length == 0 { @after_byte(0x80) } else { @after_phrase(0x80).after_reset() }
  started.after_byte(3)
}

pub spec fn after_input(design: [u8], is_marked: Bool) -> Packer {
  opaque

  claim 0 <= result.length <= 256 and (result.length == 0) == (design.size == 0)
  claim result.tally.phrases >= 0 and result.entries.size == min(result.tally.phrases, 766)
  claim not result.tally.is_reset_due()

  last = design.last() else return Packer {}
  if is_marked and is_color_change(design, design.size - 2) {
    return after_input(design[..design.size - 2], is_marked).after_color_change()
  }

  after_input(design[..design.size - 1], is_marked).after_byte(last)
}

// Returns the bits once the last phrase and the end code have been written.
pub spec fn Packer.ended(self) -> [Bool] {
  if @length == 0 { return @bits + code_bits(257, @tally.phrases) }
  @bits + code_bits(@code, @tally.phrases) + code_bits(257, @tally.phrases + 1)
}

pub spec fn packed_bits(design: [u8], is_marked: Bool) -> [Bool] {
  bits = after_input(design, is_marked).ended()
  bits + bits_of(0, (8 - bits.size % 8) % 8)
}

pub spec fn packs_to(design: [u8], is_marked: Bool, stream: [u8]) -> Bool {
  size = stream.size - 4
  size >= 0
    and bits_in(stream[..size]) == packed_bits(design, is_marked)
    and stream[size..] == checksum_for(stream[..size])
}

pub proof fn a_design_has_one_stream(design: [u8], is_marked: Bool, a: [u8], b: [u8]) {
  require packs_to(design, is_marked, a), packs_to(design, is_marked, b)
  claim a == b

  same_bits_are_same_bytes(a[..a.size - 4], b[..b.size - 4])
}

pub spec fn color_changes(design: [u8]) -> Int {
  claim result >= 0

  if design.size == 0 { return 0 }
  color_changes(design[..design.size - 1]) + Int(is_color_change(design, design.size - 2))
}

// However badly a design packs, it grows by little more than a quarter, and a byte for each change
// of color that's marked. The worst is one with nothing but changes, which take 27 bits each.
pub proof fn growth_is_limited(design: [u8], is_marked: Bool, stream: [u8]) {
  spec marks = if is_marked { color_changes(design) } else { 0 }

  require packs_to(design, is_marked, stream)

  claim stream.size <= design.size * 5 / 4 + design.size / 600 + 8 + marks
  claim stream.size <= design.size * 27 / 16 + 6

  bits_are_limited(design, is_marked)
  changes_are_the_worst(design, is_marked)
}

// A phrase takes at most 10 bits. So does a reset, which comes after at least 766 of them or at a
// change of color. The first two phrases take only 9, which leaves 8 for a change's reset to add.
proof fn bits_are_limited(design: [u8], is_marked: Bool) {
  spec packer = after_input(design, is_marked)
  spec marks = if is_marked { color_changes(design) } else { 0 }

  claim 766 * (packer.bits.size + min(packer.tally.phrases, 2)) + 10 * packer.tally.phrases
    <= 7670 * (design.size - packer.length) + 766 * 8 * marks

  decreases design.size

  if is_marked and is_color_change(design, design.size - 2) {
    bits_are_limited(design[..design.size - 2], is_marked)
  } else if design.size > 0 {
    bits_are_limited(design[..design.size - 1], is_marked)
  }
}

// No byte takes more than 27 half bits, and what the phrases leave of those pays for each reset.
proof fn changes_are_the_worst(design: [u8], is_marked: Bool) {
  spec packer = after_input(design, is_marked)
  spec saved = min(9 * max(packer.tally.phrases, 1), 29)

  claim if design.size < 2 {
    packer.bits.size == 0 and packer.tally.phrases == 0 and packer.length == design.size
  } else {
    2 * packer.bits.size + saved <= 27 * (design.size - packer.length)
  }

  decreases design.size

  if is_marked and is_color_change(design, design.size - 2) {
    changes_are_the_worst(design[..design.size - 2], is_marked)
  } else if design.size > 0 {
    changes_are_the_worst(design[..design.size - 1], is_marked)
  }
}
