// The encoder's dictionary, which follows the input to find the longest phrase that it has.
//
// It's a trie, in which each phrase has a list of the entries that extend it. Stitches repeat, so
// most lists have one entry, and a step is one load. In trials that beat the hash tables that fit
// in this space, which have to run nearly full. Single bytes would have the longest lists, so
// two-byte phrases are listed by a hash instead.
//
// Most of the time goes on mispredicted branches, and there's a way to arrange the lists for each
// kind of design. Both find the same phrases, so the choice only affects the speed.
//
// - Smooth stitches give long phrases with few alternatives. Each list has its oldest entry first.
// - Rough stitches come from a curve or a slant, where rounding makes each byte one of two
//   neighbors. Each list has its newest entry first, since such stitches drift. An entry that has
//   no sibling is a fork, and uses that link for a second list, of its children whose bytes are
//   odd. Choosing between the two takes no branch, though it makes each step a little longer.

part proofs/trie

import ./format { Code, EntryCount, first_entry_code, max_entries }
import ./model/packing { Entry, code_after, longer_code, unusable_entry, with_entry }
import ./roots { Link, Roots, no_link }

// The code for a byte or an entry.
pub type Phrase = Code where it < 256 or it >= first_entry_code

// An entry has its last byte in the low 8 bits, and these are where the rest starts. The spare link
// is to its next sibling, or to a fork's odd children.
const spare_bit = 8
const fork_bit = 18
const child_bit = 22

type LinkBit = Int where it == spare_bit or it == child_bit

type Node { bits: u32 }

inline fn Node.new(byte: u8, spare: Link, is_fork: Bool) -> Node {
  claim result.link(child_bit) == no_link and result.link(spare_bit) == spare
  claim result.byte() == byte and result.is_fork() == is_fork

  links = (no_link << child_bit) | (spare << spare_bit)
  Node { bits: u32(links | (Int(is_fork) << fork_bit) | byte) }
}

inline fn Node.with_link(self, which: LinkBit, link: Link) -> Node {
  claim every bit: LinkBit {
    result.link(bit) == if bit == which { link } else { @link(bit) }
  }

  claim result.byte() == @byte() and result.is_fork() == @is_fork()

  Node { bits: (@bits & ~(u32(no_link) << which)) | (u32(link) << which) }
}

inline fn Node.link(self, which: LinkBit) -> Link { Int((@bits >> which) & no_link) }
fn Node.byte(self) -> u8 { u8.wrap(@bits) }
fn Node.is_fork(self) -> Bool { @bits & (1 << fork_bit) != 0 }

// Whether a child that ends in this byte would be in the spare link's list.
fn Node.forks_on(self, byte: u8) -> Bool {
  claim result == (@is_fork() and byte % 2 == 1)

  @bits & (u32(byte & 1) << fork_bit) != 0
}

inline fn Node.children(self, byte: u8) -> Link {
  (child, spare) = (@link(child_bit), @link(spare_bit))
  if @forks_on(byte) { spare } else { child }
}

// Which link `children` follows. An `if` here would become a branch.
inline fn Node.children_bit(self, byte: u8) -> LinkBit {
  child_bit - Int(@forks_on(byte)) * (child_bit - spare_bit)
}

fn Node.is_leaf(self) -> Bool { (@children(0) == no_link) & (@children(1) == no_link) }

pub type Trie {
  // The first two-byte phrase that has each hash.
  roots: Roots,
  nodes: [Node; max_entries],
  pub readonly count: EntryCount,
  // How many of those are too long to use.
  skipped: u16,
  pub readonly is_rough: Bool,
  // What each node stands for, and the number of the list that it's in.
  pub readonly entries: ProofOnly<List<Entry>> = proof_only([]),
  lists: ProofOnly<List<Int>> = proof_only([]),
} where skipped <= count
  // Links only lead to entries, and a list only runs one way, so no search can go round in circles.
  claim every list: u8 { is_link_between(@roots.get(list), -1, @count) }
  claim every i in 0..@count { is_in_order(@nodes[i], i, @count, @is_rough) }
  // Each entry is in the list where a search would look for it, and only once.
  claim @entries.size == @count and @lists.size == @count
  claim are_listed(@nodes, @entries, @lists) and are_distinct(@entries)
  claim are_linked(@roots, @nodes, @lists, @is_rough)

spec fn is_in_order(node: Node, index: Int, count: Int, is_rough: Bool) -> Bool {
  if not is_link_between(node.link(child_bit), index, count) { return false }
  if is_rough and not node.is_fork() { return is_link_between(node.link(spare_bit), -1, index) }

  node.is_fork() == is_rough and is_link_between(node.link(spare_bit), index, count)
}

spec fn is_link_between(link: Int, low: Int, high: Int) -> Bool {
  link == no_link or low < link < high
}

pub spec fn Trie.has(self, phrase: Int) -> Bool {
  0 <= phrase < 256 or first_entry_code <= phrase < first_entry_code + @count
}

// Whether it's the start of a list, which may be empty.
pub spec fn Trie.has_list(self, list: Link) -> Bool { is_link_between(list, -1, @count) }

pub fn Trie.new() -> Trie {
  claim result.entries == []

  nodes = [Node(0, no_link, false); max_entries]
  Trie { roots: Roots(), nodes, count: 0, skipped: 0, is_rough: true }
}

// About a seventh of a full dictionary's entries have no children if its stitches were smooth, and
// about two fifths if they were rough.
const max_smooth_leaves = 200

// Empties the dictionary, and expects the next stitches to be as rough as the last.
pub fn Trie.clear(edit self) {
  claim @entries == []

  // One that isn't full says little, and still has nodes from an earlier one.
  if @count == max_entries {
    var leaves: u32 = 0
    for node in @nodes {
      leaves += u32(node.is_leaf())

      // Without this the loop is vectorized, which takes more stack.
      if leaves > max_smooth_leaves + @skipped { break }
    }

    @is_rough = leaves > max_smooth_leaves + @skipped
  }

  @roots = Roots()
  (@count, @skipped) = (0, 0)
  @entries = proof_only([])
  @lists = proof_only([])
}

// Returns the start of the list that would have the phrase plus the byte.
pub inline fn Trie.list_for(self, phrase: Phrase, byte: u8) -> Link {
  proved require @has(phrase)
  claim @has_list(result)

  if phrase < 256 { return @roots.get(hash(u8(phrase), byte)) }
  @nodes[phrase - first_entry_code].children(byte)
}

// Returns the list for a phrase that starts at `input[at]`. It means nothing at the last byte.
pub inline fn Trie.list_at(self, input: [u8], at: Size) -> Link {
  require at < input.size
  claim @has_list(result)

  @list_for(input[at], input[min(at + 1, input.size - 1)])
}

// Returns the entry for the phrase plus the byte.
pub fn Trie.find(self, phrase: Phrase, byte: u8) -> Phrase? {
  proved require @has(phrase)
  claim if result is some(longer) { @has(longer) }
  claim match longer_code(@entries, phrase, byte) {
    some(code) => result is some(longer) and longer == code
    none => result is none
  }

  proof search_starts(self, phrase, byte)
  var index: Link = @list_for(phrase, byte)
  while index < max_entries {
    invariant @has_list(index) and @is_searching(phrase, byte, index)
    decreases if index == no_link { -1 } else if @is_rough { index } else { no_link - index }

    proof search_steps(self, phrase, byte, index)
    node = @nodes[index]
    if node.byte() == byte { return first_entry_code + index }
    if node.is_fork() { break }
    index = node.link(spare_bit)
  }

  none
}

// Whether the phrase that `from` became is the longest that `input[start..end]` gives it, and the
// entry that was missing at `stop` has been added.
pub spec fn has_followed(
  before: [Entry],
  after: [Entry],
  from: Int,
  phrase: Int,
  input: [u8],
  start: Int,
  stop: Int,
  end: Int,
) -> Bool {
  0 <= start <= stop <= end <= input.size
    and code_after(before, from, input[start..stop]) == phrase
    and if stop < end {
      longer_code(before, phrase, input[stop]) is none
        and after == with_entry(before, Entry { prefix: phrase, byte: input[stop] })
    } else {
      after == before
    }
}

// Extends `phrase` by as many bytes of `input[start..end]` as it can, starting from its `list`, and
// returns where it stopped. If that's before `end`, it adds the entry that was missing.
pub inline fn Trie.follow_smooth(
  edit self,
  edit phrase: Phrase,
  list: Link,
  input: [u8],
  start: Size,
  end: Size,
) -> Size {
  require start < end <= input.size
  proved require not @is_rough, @has(phrase), list == @list_for(phrase, input[start])
  claim start <= result <= end and (old self).has(phrase) and @is_rough == old @is_rough
  claim @count == min(old @count + Int(result < end), max_entries)
  claim has_followed(old @entries, @entries, old phrase, phrase, input, start, result, end)

  proof walk_starts(self, phrase, input, start)
  if list >= max_entries {
    @add_first(phrase, input[start], is_rough: false)
    return start
  }

  var index: Link = list, at: Size = start
  loop {
    // The phrase is the entry for the bytes so far, and the search hasn't passed the next one.
    invariant code_after(@entries, old phrase, input[start..at]) == phrase
    invariant @is_searching(phrase, input[at], index)
    decreases no_link - index

    proof walk_steps(self, old phrase, phrase, input, start, at, index)
    node = @nodes[index]
    if node.byte() == input[at] {
      phrase = first_entry_code + index
      at += 1
      if at >= end { return at }
      if node.link(child_bit) >= max_entries {
        @add_last(index, child_bit, proof_only(phrase), input[at], is_rough: false)
        return at
      }

      index = node.link(child_bit)
    } else {
      if node.link(spare_bit) >= max_entries {
        @add_last(index, spare_bit, proof_only(phrase), input[at], is_rough: false)
        return at
      }

      index = node.link(spare_bit)
    }
  }
}

// Like `follow_smooth`, but if it stops before `end`, it also sets `list` to the next phrase's.
// That's fetched at every step, so that it's ready when the last branch turns out to be wrong.
pub inline fn Trie.follow_rough(
  edit self,
  edit phrase: Phrase,
  edit list: Link,
  input: [u8],
  start: Size,
  end: Size,
) -> Size {
  require start < end <= input.size
  proved require @is_rough, @has(phrase), list == @list_for(phrase, input[start])
  claim start <= result <= end and (old self).has(phrase) and @is_rough == old @is_rough
  claim @count == min(old @count + Int(result < end), max_entries)
  claim has_followed(old @entries, @entries, old phrase, phrase, input, start, result, end)
  claim if result < end { list == @list_at(input, result) }

  proof walk_starts(self, phrase, input, start)
  var index: Link = list, at: Size = start
  list = @list_at(input, at)
  while index < max_entries {
    invariant @is_searching(phrase, input[at], index)
    decreases (end - at, if index == no_link { -1 } else { index })

    proof walk_steps(self, old phrase, phrase, input, start, at, index)
    node = @nodes[index]
    if node.byte() != input[at] {
      if node.is_fork() { break }
      index = node.link(spare_bit)
      continue
    }

    phrase = first_entry_code + index
    at += 1
    if at >= end { return at }

    list = @list_at(input, at)
    index = node.children(input[at])
    if index >= max_entries {
      // Most phrases end here, and this is quicker than `add_first`.
      @add_last(
        phrase - first_entry_code,
        node.children_bit(input[at]),
        proof_only(phrase),
        input[at],
        is_rough: true,
      )
      return at
    }
  }

  @add_first(phrase, input[at], is_rough: true)
  if phrase < 256 { list = @list_at(input, at) }
  at
}

// Uses up the code of an entry that would be too long. Like the next two, it does nothing if the
// dictionary is full.
pub inline fn Trie.skip_entry(edit self) {
  claim @entries == with_entry(old @entries, unusable_entry()) and @is_rough == old @is_rough

  if @count == max_entries { return }

  @nodes[@count] = Node(0, no_link, @is_rough)
  @count += 1
  @skipped += 1
  @entries = proof_only(@entries + [unusable_entry()])
  @lists = proof_only(@lists + [-1])
}

// Puts an entry for the phrase plus the byte first in its list.
pub inline fn Trie.add_first(edit self, phrase: Phrase, byte: u8, is_rough: Bool) {
  proved require @has(phrase), is_rough == @is_rough, is_rough or @list_for(phrase, byte) == no_link
  proved require longer_code(@entries, phrase, byte) is none
  claim @entries == with_entry(old @entries, Entry { prefix: phrase, byte })
    and @is_rough == old @is_rough
  claim phrase < 256 or @roots == old @roots

  if @count == max_entries { return }

  spec before = self
  var sibling: Link = no_link
  if phrase < 256 {
    list = hash(u8(phrase), byte)
    sibling = @roots.get(list)
    @roots.set(list, @count)
  } else {
    parent = @nodes[phrase - first_entry_code]
    sibling = parent.children(byte)
    @nodes[phrase - first_entry_code] = parent.with_link(parent.children_bit(byte), @count)
  }

  @nodes[@count] = Node(byte, sibling, is_rough and sibling == no_link)
  @count += 1
  @entries = proof_only(@entries + [Entry { prefix: phrase, byte }])
  @lists = proof_only(@lists + [list_number(before.nodes, phrase, byte)])
  proof list_ends_once(before, list_number(before.nodes, phrase, byte))
  proof adds_entry(before, @roots, @nodes, Entry { prefix: phrase, byte })
}

// Puts an entry for the phrase plus the byte last in a list, given the link where that list ends.
inline fn Trie.add_last(
  edit self,
  index: Link,
  which: LinkBit,
  phrase: ProofOnly<Int>,
  byte: u8,
  is_rough: Bool,
) {
  require index < max_entries
  proved require index < @count, is_rough == @is_rough
  proved require which == child_bit or @nodes[index].is_fork() == is_rough
  proved require @has(phrase), longer_code(@entries, phrase, byte) is none
  proved require @nodes[index].link(which) == no_link
  proved require (phrase == first_entry_code + index and which == @nodes[index].children_bit(byte))
    or (not is_rough and which == spare_bit and @lists[index] == list_number(@nodes, phrase, byte))
  claim @entries == with_entry(old @entries, Entry { prefix: phrase, byte })
    and @is_rough == old @is_rough
  claim @roots == old @roots

  if @count == max_entries { return }

  spec before = self
  @nodes[index] = @nodes[index].with_link(which, @count)
  @nodes[@count] = Node(byte, no_link, is_rough)
  @count += 1
  @entries = proof_only(@entries + [Entry { prefix: phrase, byte }])
  @lists = proof_only(@lists + [list_number(before.nodes, phrase, byte)])
  proof list_ends_once(before, list_number(before.nodes, phrase, byte))
  proof adds_entry(before, @roots, @nodes, Entry { prefix: phrase, byte })
}

fn hash(first: u8, second: u8) -> u8 {
  // So within a list, the second byte is enough to tell phrases apart.
  claim result -% 8 *% second == first

  first +% 8 *% second
}
