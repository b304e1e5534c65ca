// The encoder's dictionary, which follows the input to find the longest phrase that it has.
//
// It's a trie, in which each phrase has a list of the entries that extend it. Stitches repeat, so
// most lists have one entry, and a step is one load. In trials that was about twice as fast as the
// hash tables that fit in this space, which have to run nearly full. A list has its newest entry
// first, since a design's stitches drift.
//
// Single bytes would have the longest lists, so two-byte phrases are listed by a hash instead.

import ./format { Code, EntryCount, first_entry_code, max_entries }

// The code for a byte or an entry.
pub type Phrase = Code where it < 256 or it >= first_entry_code

// The index of an entry. Any number past the last entry stands for none, so that the test for the
// end of a list is also the test of the index.
type Link = Int where 0 <= it <= no_link
type RootLink = u16 where it <= no_link

const no_link = 1023

// An entry's first child in the low 10 bits, its next sibling in the next 10, and its last byte in
// the top 8.
type Node { bits: u32 }

fn Node.new(child: Link, sibling: Link, byte: u8) -> Node {
  claim result.child() == child and result.sibling() == sibling and result.byte() == byte

  Node { bits: u32(child + (sibling << 10) + (Int(byte) << 24)) }
}

fn Node.child(self) -> Link { Int(@bits) & 1023 }
fn Node.sibling(self) -> Link { (Int(@bits) >> 10) & 1023 }
fn Node.byte(self) -> u8 { u8(@bits >> 24) }

pub type Trie {
  // The first two-byte phrase that has each hash.
  roots: [RootLink; 256],
  nodes: [Node; max_entries],
  pub readonly count: EntryCount,
}
  // Links only lead to entries, and siblings to earlier ones, so no search can go round in circles.
  tested claim every root in @roots { is_link_below(root, @count) }
  tested claim every i in 0..@count {
    is_link_below(@nodes[i].child(), @count) and is_link_below(@nodes[i].sibling(), i)
  }

spec fn is_link_below(link: Int, limit: Int) -> Bool { link == no_link or link < limit }

pub spec fn Trie.has(self, phrase: Int) -> Bool {
  0 <= phrase < 256 or first_entry_code <= phrase < first_entry_code + @count
}

pub fn Trie.new() -> Trie {
  Trie { roots: [no_link; 256], nodes: [Node(no_link, no_link, 0); max_entries], count: 0 }
}

pub fn Trie.clear(edit self) {
  @roots.fill(no_link)
  @count = 0
}

// Extends `phrase` by as many bytes of `input[start..]` as it can, and returns where it stopped.
pub inline fn Trie.follow(self, edit phrase: Phrase, input: [u8], start: Size) -> Size {
  proved require @has(phrase), start <= input.size
  tested claim @has(phrase) and start <= result <= input.size

  if start == input.size { return start }

  var link = @first_child(phrase, input[start]), at = start
  while link < max_entries and at < input.size {
    invariant @has(phrase) and is_link_below(link, @count)
    decreases (input.size - at, if link == no_link { -1 } else { link })

    node = @nodes[link]
    if node.byte() == input[at] {
      phrase = first_entry_code + link
      link = node.child()
      at += 1
    } else {
      link = node.sibling()
    }
  }

  at
}

// Adds an entry for the phrase plus the byte, unless the dictionary is full.
pub inline fn Trie.add(edit self, phrase: Phrase, byte: u8) {
  proved require @has(phrase)

  if @count == max_entries { return }

  @nodes[@count] = Node(no_link, @first_child(phrase, byte), byte)
  if phrase < 256 {
    @roots[hash(u8(phrase), byte)] = u16(@count)
  } else {
    parent = phrase - first_entry_code
    @nodes[parent] = Node(@count, @nodes[parent].sibling(), @nodes[parent].byte())
  }

  @count += 1
}

// Returns the start of the list that would have the phrase plus the byte.
fn Trie.first_child(self, phrase: Phrase, byte: u8) -> Link {
  proved require @has(phrase)

  if phrase < 256 { return Int(@roots[hash(u8(phrase), byte)]) }
  @nodes[phrase - first_entry_code].child()
}

fn hash(first: u8, second: u8) -> u8 {
  // So within a list, the second byte is enough to tell phrases apart.
  tested claim result -% 8 *% second == first

  first +% 8 *% second
}
