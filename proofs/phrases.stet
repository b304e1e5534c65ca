// What the decoder's slots hold, in the model's terms.

part of phrases

spec fn low_byte(pair: u16) -> Int { pair % 256 }
spec fn high_byte(pair: u16) -> Int { pair / 256 }

spec fn stem_size(size: Int) -> Int {
  if size <= 2 { size } else { (size - 1) / 2 * 2 }
}

// Whether it's the link for this phrase, in this slot.
spec fn is_link_for(link: StemLink, seen: [List<u8>], slot: Int, phrase: [u8]) -> Bool {
  stem = stem_of(link)
  if length_of(link) != min(phrase.size, 62 + phrase.size % 2) { return false }
  if phrase.size <= 2 { return stem == slot }

  first_entry_slot <= stem < min(slot, first_entry_slot + min(seen.size - 1, max_entries))
    and entry(seen, stem - first_entry_slot) == phrase[..stem_size(phrase.size)]
}

// Whether it's the last two of the phrase's first `size` bytes. A single byte is there twice.
spec fn is_pair_for(pair: u16, phrase: [u8], size: Int) -> Bool {
  0 < size <= phrase.size
    and low_byte(pair) == phrase[max(size - 2, 0)]
    and high_byte(pair) == phrase[size - 1]
}

spec fn holds(
  links: [StemLink; slot_count],
  pairs: [u16; slot_count],
  seen: [List<u8>],
  slot: Slot,
  phrase: [u8],
) -> Bool {
  is_link_for(links[slot], seen, slot, phrase) and is_pair_for(pairs[slot], phrase, phrase.size)
}

spec fn has_entries(
  links: [StemLink; slot_count],
  pairs: [u16; slot_count],
  seen: [List<u8>],
) -> Bool {
  every n in 0..min(seen.size, max_entries) {
    seen[n].size > 0 and holds(links, pairs, seen, first_entry_slot + n, entry(seen, n))
  }
}

// Whether the slot holds the phrase's first `size` bytes.
spec fn Phrases.has_part(self, slot: Slot, phrase: [u8], size: Int) -> Bool {
  opaque

  0 < size <= phrase.size and holds(@links, @pairs, @seen, slot, phrase[..size])
}

proof fn follow_stem(phrases: Phrases, slot: Slot, phrase: [u8], size: Int) {
  spec stem = stem_of(phrases.links[slot])

  require phrases.has_part(slot, phrase, size)

  claim is_pair_for(phrases.pairs[slot], phrase, size)
  claim phrases.has_part(stem, phrase, stem_size(size))
  claim (stem == slot) == (size <= 2)
}

proof fn follow_four_stems(phrases: Phrases, slot: Slot, phrase: [u8], size: Int) {
  spec second = stem_of(phrases.links[slot])
  spec third = stem_of(phrases.links[second])
  spec fourth = stem_of(phrases.links[third])
  spec third_size = stem_size(stem_size(size))

  require phrases.has_part(slot, phrase, size)

  claim is_pair_for(phrases.pairs[slot], phrase, size)
  claim is_pair_for(phrases.pairs[second], phrase, stem_size(size))
  claim is_pair_for(phrases.pairs[third], phrase, third_size)
  claim is_pair_for(phrases.pairs[fourth], phrase, stem_size(third_size))
  claim phrases.has_part(stem_of(phrases.links[fourth]), phrase, stem_size(stem_size(third_size)))

  follow_stem(phrases, second, phrase, stem_size(size))
}
