// The encoder's dictionary, which follows the input to find the longest phrase that it has.
//
// It's a trie, in which each phrase has a list of the entries that extend it. Stitches repeat, so
// most lists have one entry, and a step is one load. In trials that was about twice as fast as the
// hash tables that fit in this space, which have to run nearly full.

import ./format { Code, EntryCount, first_entry_code, max_entries }

// The index of an entry. Any number past the last entry stands for none, so that the test for the
// end of a list is also the test of the index.
type Link = Int where 0 <= it <= no_link

const no_link = 1023

// An entry's first child in the low 10 bits, its next sibling in the next 10, and its last byte in
// the top 8.
type Node { bits: u32 }

fn Node.new(child: Link, sibling: Link, byte: u8) -> Node {
  claim result.child() == child and result.sibling() == sibling and result.byte() == byte

  Node { bits: u32(child + (sibling << 10) + (Int(byte) << 24)) }
}

fn Node.child(self) -> Link { Int(@bits) & 1023 }
fn Node.sibling(self) -> Link { (Int(@bits) >> 10) & 1023 }
fn Node.byte(self) -> u8 { u8(@bits >> 24) }

pub type Trie {
  // The first child of each single byte.
  roots: [u16; 256],
  nodes: [Node; max_entries],
  pub readonly count: EntryCount,
}
  // Links only lead to later entries, so no search can go round in circles.
  claim every root in @roots { is_link_between(root, -1, @count) }
  claim every i in 0..@count {
    is_link_between(@nodes[i].child(), i, @count)
      and is_link_between(@nodes[i].sibling(), i, @count)
  }

spec fn is_link_between(link: Int, low: Int, high: Int) -> Bool {
  link == no_link or low < link < high
}

pub spec fn Trie.has(self, phrase: Int) -> Bool {
  0 <= phrase < 256 or first_entry_code <= phrase < first_entry_code + @count
}

pub fn Trie.new() -> Trie {
  Trie { roots: [no_link; 256], nodes: [Node(no_link, no_link, 0); max_entries], count: 0 }
}

pub fn Trie.clear(edit self) {
  @roots.fill(no_link)
  @count = 0
}

// Extends `phrase` by as many bytes of `input[start..]` as it can, and returns where it stopped.
pub fn Trie.follow(self, edit phrase: Code, input: [u8], start: Size) -> Size {
  proved require @has(phrase), start <= input.size
  claim @has(phrase) and start <= result <= input.size

  var link = @first_child(phrase), at = start
  while link < max_entries and at < input.size {
    invariant @has(phrase) and is_link_between(link, -1, @count)
    decreases no_link - link

    node = @nodes[link]
    if node.byte() == input[at] {
      phrase = first_entry_code + link
      link = node.child()
      at += 1
    } else {
      link = node.sibling()
    }
  }

  at
}

// Adds an entry for the phrase plus the byte, unless the dictionary is full.
pub fn Trie.add(edit self, phrase: Code, byte: u8) {
  proved require @has(phrase)

  if @count == max_entries { return }

  var last = @first_child(phrase)
  added = @count
  @nodes[added] = Node(no_link, no_link, byte)
  @count += 1

  // It goes last in its list, since the entries that were made first tend to be used most.
  if last < max_entries {
    while @nodes[last].sibling() < max_entries {
      invariant last < added
      decreases added - last

      last = @nodes[last].sibling()
    }

    @nodes[last] = Node(@nodes[last].child(), added, @nodes[last].byte())
  } else if phrase < 256 {
    @roots[phrase] = u16(added)
  } else {
    parent = phrase - first_entry_code
    @nodes[parent] = Node(added, @nodes[parent].sibling(), @nodes[parent].byte())
  }
}

fn Trie.first_child(self, phrase: Code) -> Link {
  proved require @has(phrase)

  if phrase < 256 { Int(@roots[phrase]) } else { @nodes[phrase - first_entry_code].child() }
}
