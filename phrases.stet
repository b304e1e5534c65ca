// The decoder's dictionary, which turns a code into its phrase.
//
// An entry holds its phrase's last two bytes, and a link to its stem, which is the longest earlier
// part of it that has an even length. So a phrase is written from its end, two bytes at a step:
//
//   abcde ("de")  ->  abcd ("cd")  ->  ab ("ab")  ->  ab ("ab")  -> …
//
// A phrase of one or two bytes is its own stem, so a step too many does no harm.

import ./format { Code, EntryCount, Length, end_code, max_entries, max_length }

// An entry's slot is its code less `end_code`. There's one spare slot before the entries and two
// after them, so that `learn` needn't ask whether the dictionary is empty or full.
const slot_count = max_entries + 3

type Slot = Int where 0 <= it < slot_count

// A stem's slot in the high 10 bits, and a length in the low 6. A length above 61 is stored as 62
// if it's even, and 63 if it's odd.
type Link = u16 where it < slot_count * 64
type StoredLength = Int where 0 <= it < 64

fn make_link(stem: Slot, length: StoredLength) -> Link { u16(stem * 64 + length) }
fn stem_of(link: Link) -> Slot { Int(link) >> 6 }
fn length_of(link: Link) -> StoredLength { Int(link) & 63 }

// Returns the link for a phrase that's one byte longer than the one in `slot`.
inline fn extended(link: Link, slot: Slot) -> Link {
  length = length_of(link)
  if length == 63 { return link - 1 }

  as_stem = make_link(slot, length)
  (if length & 1 == 0 { as_stem } else { link }) + 1
}

pub type Phrases {
  // These are apart so that following links never has to wait for a byte that's being learned.
  links: [Link; slot_count],
  pairs: [u16; slot_count],
  // The slot that's filled next. The entry before it is still waiting for its last byte, which is
  // the first of the next phrase.
  next: Slot,
} where next > 0
  tested claim every slot in 1..@next { has_earlier_stem(@links, slot) }

// So following stems always leads to a phrase's first two bytes, in as many steps as its length
// says.
spec fn has_earlier_stem(links: [Link; slot_count], slot: Slot) -> Bool {
  stem = stem_of(links[slot])
  length = length_of(links[slot])
  if length <= 2 { return length == 2 and stem == slot }

  stem_length = length_of(links[stem])
  0 < stem < slot and (stem_length == (length - 1) / 2 * 2 or length == stem_length == 62)
}

pub fn Phrases.new() -> Phrases {
  Phrases { links: [0; slot_count], pairs: [0; slot_count], next: 1 }
}

pub fn Phrases.clear(edit self) { @next = 1 }
pub fn Phrases.count(self) -> EntryCount { min(@next - 1, max_entries) }

// Whether the code stands for a byte or an entry, though that entry may be too long to use.
pub fn Phrases.has(self, code: Code) -> Bool { code < 256 or 0 < code - end_code < @next }

// Writes the code's phrase at the end of `output`, adds the entry that it starts, and returns its
// length. Returns none if it's too long to use.
pub fn Phrases.expand(edit self, code: Code, edit output: [u8; max_length]) -> Length? {
  proved require @has(code)

  slot = @find(code)
  output.store_le16(max_length - 2, @pairs[slot])
  var part = slot, length: Length = 2 - length_of(@links[slot]) % 2
  while stem_of(@links[part]) != part {
    decreases max_length - length

    if length + 2 > max_length { return none }
    part = stem_of(@links[part])
    length += 2
    output.store_le16(max_length - length, @pairs[part])
  }

  @learn(slot, @pairs[part])
  length
}

// Returns the slot that has the code's phrase. A single byte is put in the next slot for the time
// being, so that it can be treated like any entry, with no branch to mispredict.
inline fn Phrases.find(edit self, code: Code) -> Slot {
  proved require @has(code)

  @links[@next] = make_link(@next, 1)
  @pairs[@next] = u16.wrap(code * 0x0101)
  if code < 256 { @next } else { code - end_code }
}

// Completes the newest entry and starts another, given a phrase's slot and its first two bytes.
inline fn Phrases.learn(edit self, slot: Slot, first_pair: u16) {
  proved require 0 < slot < @next or (slot == @next and @links[slot] == make_link(slot, 1))

  (link, last_pair) = (@links[slot], @pairs[slot])
  first_byte = first_pair <<% 8
  @pairs[@next - 1] = (@pairs[@next - 1] & 0xff) | first_byte

  // If the next code uses the new entry before it's complete, the next phrase starts as this one
  // does. So this phrase's first byte is the right one to hold until then.
  @pairs[@next] = (last_pair >> 8) | first_byte
  @links[@next] = extended(link, slot)
  @next = min(@next + 1, slot_count - 1)
}
