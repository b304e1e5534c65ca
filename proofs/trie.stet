// Why a search of the encoder's lists finds an entry if there is one, however they're arranged.
//
// Each list has a number: first the 256 hashes, and then two for each entry, of which only a fork
// uses the second. A list's order follows from its entries' indexes, so each link can be described
// by itself, as leading to the next entry that has that number.

part of trie

type Nodes = [Node; max_entries]

// An unusable entry is in no list.
spec fn list_number(nodes: Nodes, prefix: Int, byte: u8) -> Int {
  if 0 <= prefix < 256 { return hash(u8(prefix), byte) }

  parent = prefix - first_entry_code
  if 0 <= parent < max_entries { 256 + 2 * parent + Int(nodes[parent].forks_on(byte)) } else { -1 }
}

spec fn first_link(roots: Roots, nodes: Nodes, list: Int) -> Int {
  require 0 <= list < 256 + 2 * max_entries

  if list < 256 { return roots.get(u8(list)) }

  parent = nodes[(list - 256) / 2]
  if list % 2 == 0 { return parent.link(child_bit) }
  if parent.is_fork() { parent.link(spare_bit) } else { no_link }
}

spec fn next_link(node: Node) -> Int {
  if node.is_fork() { no_link } else { node.link(spare_bit) }
}

// An entry's place in its list's order, which is always above 0.
spec fn rank(index: Int, is_rough: Bool) -> Int {
  if is_rough { no_link - index } else { index + 1 }
}

// Whether the link leads to the list's first entry above that rank, or to none if it has none.
spec fn is_next(link: Int, lists: [Int], list: Int, above: Int, is_rough: Bool) -> Bool {
  opaque

  (link == no_link
      or (0 <= link < lists.size and lists[link] == list and rank(link, is_rough) > above))
    and every i in 0..lists.size {
      if lists[i] == list and rank(i, is_rough) > above {
        link != no_link and rank(link, is_rough) <= rank(i, is_rough)
      }
    }
}

spec fn are_linked(roots: Roots, nodes: Nodes, lists: [Int], is_rough: Bool) -> Bool {
  opaque

  lists.size <= max_entries
    and (every list in 0..256 + 2 * lists.size {
      is_next(first_link(roots, nodes, list), lists, list, 0, is_rough)
    })
    and every i in 0..lists.size {
      lists[i] == -1 or is_next(next_link(nodes[i]), lists, lists[i], rank(i, is_rough), is_rough)
    }
}

spec fn are_listed(nodes: Nodes, entries: [Entry], lists: [Int]) -> Bool {
  opaque

  entries.size == lists.size <= max_entries and every i in 0..entries.size {
    entries[i].prefix < first_entry_code + i
      and lists[i] == list_number(nodes, entries[i].prefix, entries[i].byte)
      and nodes[i].byte() == entries[i].byte
  }
}

spec fn are_distinct(entries: [Entry]) -> Bool {
  opaque

  every j in 0..entries.size {
    every i in 0..j { entries[j].prefix < 0 or entries[i] != entries[j] }
  }
}

// Whether a search that has got to this link is in the right list, and hasn't passed its entry.
spec fn Trie.is_searching(self, phrase: Int, byte: u8, link: Int) -> Bool {
  opaque

  (link == no_link
      or (0 <= link < @lists.size and @lists[link] == list_number(@nodes, phrase, byte)))
    and every i in 0..@entries.size {
      if @entries[i] == Entry { prefix: phrase, byte } {
        link != no_link and rank(link, @is_rough) <= rank(i, @is_rough)
      }
    }
}

proof fn search_starts(trie: Trie, phrase: Phrase, byte: u8) {
  spec link = trie.list_for(phrase, byte)

  require trie.has(phrase)

  claim trie.is_searching(phrase, byte, link)
  claim if link == no_link { longer_code(trie.entries, phrase, byte) is none }

  list = list_number(trie.nodes, phrase, byte)
  prove link == first_link(trie.roots, trie.nodes, list)
}

proof fn search_steps(trie: Trie, phrase: Phrase, byte: u8, index: Int) {
  spec found = longer_code(trie.entries, phrase, byte)
  spec next = next_link(trie.nodes[index])

  require trie.has(phrase), 0 <= index < trie.count, trie.is_searching(phrase, byte, index)

  claim trie.lists[index] == list_number(trie.nodes, phrase, byte)
  claim if trie.nodes[index].byte() == byte {
    found == first_entry_code + index
  } else {
    trie.is_searching(phrase, byte, next) and (next != no_link or found is none)
  }
}

proof fn walk_starts(trie: Trie, phrase: Phrase, input: [u8], start: Int) {
  spec link = trie.list_for(phrase, input[start])

  require trie.has(phrase), 0 <= start < input.size

  claim code_after(trie.entries, phrase, input[start..start]) == phrase
  claim trie.is_searching(phrase, input[start], link)
  claim if link == no_link { longer_code(trie.entries, phrase, input[start]) is none }

  search_starts(trie, phrase, input[start])
}

proof fn walk_steps(
  trie: Trie,
  from: Int,
  phrase: Phrase,
  input: [u8],
  start: Int,
  at: Int,
  index: Int,
) {
  spec node = trie.nodes[index]
  spec longer = first_entry_code + index

  require trie.has(phrase), 0 <= index < trie.count, 0 <= start <= at < input.size
  require trie.is_searching(phrase, input[at], index),
    code_after(trie.entries, from, input[start..at]) == phrase

  claim trie.lists[index] == list_number(trie.nodes, phrase, input[at])
  claim if node.byte() == input[at] {
    code_after(trie.entries, from, input[start..at + 1]) == longer
  }

  claim if node.byte() == input[at] and at + 1 < input.size {
    trie.is_searching(longer, input[at + 1], node.children(input[at + 1]))
      and (node.children(input[at + 1]) != no_link
        or longer_code(trie.entries, longer, input[at + 1]) is none)
  }

  claim if node.byte() != input[at] {
    trie.is_searching(phrase, input[at], next_link(node))
      and (next_link(node) != no_link or longer_code(trie.entries, phrase, input[at]) is none)
  }

  if at + 1 < input.size { search_starts(trie, longer, input[at + 1]) }
}

// What a link of this list and rank has to become, when an entry is added to `added_to`.
spec fn relinked(
  link: Int,
  list: Int,
  above: Int,
  added_to: Int,
  count: Int,
  is_rough: Bool,
) -> Int {
  if list == added_to and (if is_rough { above == 0 } else { link == no_link }) {
    count
  } else {
    link
  }
}

// The trie's claims hold again, once the new node is in place and the links that should lead to it
// do.
proof fn adds_entry(trie: Trie, roots: Roots, nodes: Nodes, entry: Entry) {
  spec count = trie.count
  spec is_rough = trie.is_rough
  spec added_to = list_number(trie.nodes, entry.prefix, entry.byte)
  spec lists = trie.lists + [added_to]

  require count < max_entries
  require entry.prefix == -1
    or (trie.has(entry.prefix) and longer_code(trie.entries, entry.prefix, entry.byte) is none)
  require every i in 0..count {
    nodes[i].byte() == trie.nodes[i].byte() and nodes[i].is_fork() == trie.nodes[i].is_fork()
  }

  require nodes[count].byte() == entry.byte
  require nodes[count].link(child_bit) == no_link,
    not nodes[count].is_fork() or nodes[count].link(spare_bit) == no_link
  require next_link(nodes[count])
    == if is_rough and added_to >= 0 {
      first_link(trie.roots, trie.nodes, added_to)
    } else {
      no_link
    }

  require every list in 0..256 + 2 * count {
    first_link(roots, nodes, list)
      == relinked(first_link(trie.roots, trie.nodes, list), list, 0, added_to, count, is_rough)
  }

  require every i in 0..count {
    trie.lists[i] == -1
      or next_link(nodes[i]) == relinked(
        next_link(trie.nodes[i]),
        trie.lists[i],
        rank(i, is_rough),
        added_to,
        count,
        is_rough,
      )
  }

  claim are_listed(nodes, trie.entries + [entry], lists) and are_distinct(trie.entries + [entry])
  claim are_linked(roots, nodes, lists, is_rough)
}

// A list ends in just one place: at its start if it's empty, and otherwise after its last entry.
proof fn list_ends_once(trie: Trie, list: Int) {
  spec is_empty = first_link(trie.roots, trie.nodes, list) == no_link

  require 0 <= list < 256 + 2 * trie.count

  claim every i in 0..trie.count {
    if trie.lists[i] == list { not is_empty }
  }

  claim every j in 0..trie.count {
    every i in 0..j {
      if trie.lists[i] == list and trie.lists[j] == list and not trie.is_rough {
        next_link(trie.nodes[i]) != no_link
      }
    }
  }
}
