// The decoder's dictionary, which turns a code into its phrase.
//
// An entry holds its phrase's last two bytes, and a link to its stem, which is the longest earlier
// part of it that has an even length. So a phrase is written from its end, two bytes at a step:
//
//   abcde ("de")  ->  abcd ("cd")  ->  ab ("ab")  ->  ab ("ab")  -> …
//
// A phrase of one or two bytes is its own stem, so a step too many does no harm.

part proofs/phrases

import ./format { Code, EntryCount, Length, first_entry_code, max_entries, max_length }
import ./model/unpacking { entry, is_phrase_code, phrase_for }

// A code's slot is its number less 256. The reset and end codes have slots, and two spare ones
// follow the entries, so that `learn` needn't ask whether the dictionary is empty or full.
const first_entry_slot = first_entry_code - 256
const slot_count = first_entry_slot + max_entries + 2

type Slot = Int where 0 <= it < slot_count

// A stem's slot in the high 10 bits, and a length in the low 6. A length above 61 is stored as 62
// if it's even, and 63 if it's odd.
type StemLink = u16 where it < slot_count * 64
type CappedLength = Int where 0 <= it < 64

pub const max_short_length = 61
pub type ShortLength = Int where 0 <= it <= max_short_length

fn make_link(stem: Slot, length: CappedLength) -> StemLink { u16(stem * 64 + length) }
fn stem_of(link: StemLink) -> Slot { Int(link) >> 6 }
fn length_of(link: StemLink) -> CappedLength { Int(link) & 63 }

// Returns the link for a phrase that's one byte longer than the one in `slot`.
inline fn extended(link: StemLink, slot: Slot) -> StemLink {
  proved require length_of(link) < 63

  as_stem = slot * 64 + length_of(link)
  u16((if link & 1 == 0 { as_stem } else { Int(link) }) + 1)
}

pub type Phrases {
  // These are apart so that following links never has to wait for a byte that's being learned.
  links: [StemLink; slot_count],
  pairs: [u16; slot_count],
  // The slot that's filled next. The entry before it is still waiting for its last byte, which is
  // the first of the next phrase.
  next: Slot,
  // The phrases since the last reset.
  pub readonly seen: ProofOnly<List<List<u8>>>,
} where next >= first_entry_slot
  // The reset and end codes pass for long phrases, which spares `expand_short` a test for them.
  claim every slot in 0..first_entry_slot { length_of(@links[slot]) > max_short_length }
  claim every slot in first_entry_slot..@next { has_earlier_stem(@links, slot, @links[slot]) }
  // It has the format's entries for the phrases that it has seen.
  claim @next == min(first_entry_slot + @seen.size, slot_count - 1)
  claim has_entries(@links, @pairs, @seen)

// So following stems always leads to a phrase's first two bytes, in as many steps as its length
// says.
spec fn has_earlier_stem(links: [StemLink; slot_count], slot: Slot, link: StemLink) -> Bool {
  stem = stem_of(link)
  length = length_of(link)
  if length <= 2 { return length == 2 and stem == slot }

  stem_length = length_of(links[stem])
  first_entry_slot <= stem < slot
    and (stem_length == (length - 1) / 2 * 2 or length == stem_length == 62)
}

pub fn Phrases.new() -> Phrases {
  claim result.seen == []

  Phrases {
    links: [make_link(0, 63); slot_count],
    pairs: [0; slot_count],
    next: first_entry_slot,
    seen: proof_only([]),
  }
}

pub fn Phrases.clear(edit self) {
  claim @seen == []

  @next = first_entry_slot
  @seen = proof_only([])
}

pub fn Phrases.count(self) -> EntryCount {
  claim result == min(@seen.size, max_entries)

  min(@next - first_entry_slot, max_entries)
}

// Writes the code's phrase at the end of `output`, adds the entry that it starts, and returns its
// length. Returns none if the code is impossible.
pub fn Phrases.expand(edit self, code: Code, edit output: [u8]) -> Length? {
  require output.size == max_length
  proved require code < 256 or code >= first_entry_code

  // It refuses exactly the impossible codes, and writes exactly the phrase for any other.
  claim (result is not none) == is_phrase_code(code, old @seen)
  claim if result is some(size) {
    output[max_length - size..] == phrase_for(code, old @seen)
      and @seen == old @seen + [phrase_for(code, old @seen)]
  } else {
    @seen == old @seen
  }

  slot = try @find(code)
  spec phrase = phrase_for(code, @seen)
  link = @links[slot]
  output.store_le16(max_length - 2, @pairs[slot])
  var part = slot, length: Length = 2 - length_of(link) % 2
  spec var part_size = phrase.size
  proof follow_stem(self, part, phrase, part_size)
  while stem_of(@links[part]) != part {
    invariant @has_part(part, phrase, part_size)
    invariant length == phrase.size - (part_size - 1) / 2 * 2
    invariant every i in phrase.size - length..phrase.size {
      output[max_length - phrase.size + i] == phrase[i]
    }

    decreases max_length - length

    proof follow_stem(self, part, phrase, part_size)
    if length + 2 > max_length { return none }
    part = stem_of(@links[part])
    spec part_size = stem_size(part_size)
    proof follow_stem(self, part, phrase, part_size)
    length += 2
    output.store_le16(max_length - length, @pairs[part])
  }

  proof follow_stem(self, part, phrase, part_size)
  longer = if length_of(link) == 63 { link - 1 } else { extended(link, slot) }
  @learn(longer, @pairs[slot], @pairs[part], proof_only(phrase))
  length
}

// Like `expand`, but it writes at the start of `output`, and may spoil the byte after the phrase.
// It returns none, and adds no entry, for any code but that of a short phrase.
pub inline fn Phrases.expand_short(edit self, code: Code, edit output: [u8]) -> ShortLength? {
  require output.size >= max_short_length
  claim if result is some(size) {
    is_phrase_code(code, old @seen)
      and output[..size] == phrase_for(code, old @seen)
      and @seen == old @seen + [phrase_for(code, old @seen)]
  } else {
    @seen == old @seen
  }

  slot = try @find(code)
  spec phrase = if code == 256 or code == 257 { [] } else { phrase_for(code, @seen) }
  link = @links[slot]
  length = length_of(link)
  var part = slot, rest = length
  proof if length <= max_short_length { follow_stem(self, part, phrase, phrase.size) }
  if length > 8 {
    if length > max_short_length { return none }

    // Four steps at a time, so that there are fewer ways for the loop to end.
    while rest > 8 {
      invariant @has_part(part, phrase, rest)
      invariant every i in rest..length { output[i] == phrase[i] }

      second = stem_of(@links[part])
      third = stem_of(@links[second])
      fourth = stem_of(@links[third])
      proof follow_four_stems(self, part, phrase, rest)
      prove (rest - 7) & ~1 == stem_size(rest) - 6
      output.store_le16(rest - 2, @pairs[part])
      rest = (rest - 7) & ~1
      output.store_le16(rest + 4, @pairs[second])
      output.store_le16(rest + 2, @pairs[third])
      output.store_le16(rest, @pairs[fourth])
      part = stem_of(@links[fourth])
    }
  }

  // The first eight bytes take four steps, however few they are. A loop would mispredict its end.
  second = stem_of(@links[part])
  third = stem_of(@links[second])
  first_pair = @pairs[stem_of(@links[third])]
  proof follow_four_stems(self, part, phrase, rest)
  prove pair_offsets[0][rest] == max(rest - 2, 0) by { cases rest }
  prove pair_offsets[1][rest] == max(stem_size(rest) - 2, 0) by { cases rest }
  prove pair_offsets[2][rest] == max(stem_size(stem_size(rest)) - 2, 0) by { cases rest }
  output.store_le16(pair_offsets[0][rest], @pairs[part])
  output.store_le16(pair_offsets[1][rest], @pairs[second])
  output.store_le16(pair_offsets[2][rest], @pairs[third])
  output.store_le16(0, first_pair)
  prove every i in 0..length { output[i] == phrase[i] }
  @learn(extended(link, slot), @pairs[slot], first_pair, proof_only(phrase))
  length
}

type PairOffset = u8 where it <= 6

// For each length of up to 8, where its last pair goes, and then those of its next two stems.
const pair_offsets: [[PairOffset; 9]; 3] = [
  [0, 0, 0, 1, 2, 3, 4, 5, 6],
  [0, 0, 0, 0, 0, 2, 2, 4, 4],
  [0, 0, 0, 0, 0, 0, 0, 2, 2],
]

// Returns the code's slot, if it has one yet. A single byte is put in the next slot for the time
// being, so that it can be treated like any entry, with no branch to mispredict.
inline fn Phrases.find(edit self, code: Code) -> Slot? {
  claim @seen == old @seen
  claim (result is not none) == (code < first_entry_code + @seen.size)
  claim if result is some(slot) {
    if code == 256 or code == 257 {
      slot < first_entry_slot
    } else {
      holds(@links, @pairs, @seen, slot, phrase_for(code, @seen))
        and (if code < 256 {
          slot == @next
        } else {
          first_entry_slot <= slot < @next and slot == code - 256
        })
    }
  }

  if code - 256 >= @next { return none }

  @links[@next] = make_link(@next, 1)
  @pairs[@next] = u16.wrap(code * 0x0101)
  if code < 256 { @next } else { code - 256 }
}

// Completes the newest entry and starts another, given a phrase's last two bytes and first two.
inline fn Phrases.learn(
  edit self,
  link: StemLink,
  last_pair: u16,
  first_pair: u16,
  phrase: ProofOnly<List<u8>>,
) {
  proved require has_earlier_stem(@links, @next, link)
  proved require phrase.size > 0,
    low_byte(first_pair) == phrase[0],
    high_byte(last_pair) == phrase[phrase.size - 1]
  proved require is_link_for(link, @seen + [phrase], @next, phrase + [phrase[0]])
  claim @seen == old @seen + [phrase]

  first_byte = first_pair <<% 8
  @pairs[@next - 1] = (@pairs[@next - 1] & 0xff) | first_byte

  // If the next code uses the new entry before it's complete, the next phrase starts as this one
  // does. So this phrase's first byte is the right one to hold until then.
  @pairs[@next] = (last_pair >> 8) | first_byte
  @links[@next] = link
  @next = min(@next + 1, slot_count - 1)
  @seen = proof_only(@seen + [phrase])
}
