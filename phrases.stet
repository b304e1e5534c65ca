// The decoder's dictionary, which turns a code into its phrase.

import ./format { Code, EntryCount, Length, first_entry_code, max_entries, max_length }

// An entry may be one byte too long to use.
type EntryLength = Int where 2 <= it <= max_length + 1

// An earlier phrase's code in the low 10 bits, the byte that follows it in the next 8, and above
// those the length of the two together.
type Entry { bits: u32 }

fn Entry.new(prefix: Code, last_byte: u8, length: EntryLength) -> Entry {
  claim result.prefix() == prefix and result.last_byte() == last_byte and result.length() == length

  Entry { bits: u32(prefix + (Int(last_byte) << 10) + (length << 18)) }
}

fn Entry.prefix(self) -> Code { Int(@bits) & 1023 }
fn Entry.last_byte(self) -> u8 { u8.wrap(@bits >> 10) }
fn Entry.length(self) -> Int { Int(@bits) >> 18 }

pub type Phrases {
  entries: [Entry; max_entries],
  pub readonly count: EntryCount,
  // Whether the newest entry is waiting for its last byte, which is the first of the next phrase.
  is_newest_open: Bool,
}
  claim if @is_newest_open { @count > 0 }
  claim every i in 0..@count { extends_earlier_phrase(@entries, i) }

// So following prefixes always leads to a single byte, in as many steps as the length says.
spec fn extends_earlier_phrase(entries: [Entry; max_entries], i: Int) -> Bool {
  prefix = entries[i].prefix()
  length = entries[i].length()
  if prefix < 256 { return length == 2 }

  earlier = prefix - first_entry_code
  0 <= earlier < i and 2 < length <= max_length + 1 and length == entries[earlier].length() + 1
}

pub fn Phrases.new() -> Phrases {
  Phrases { entries: [Entry { bits: 0 }; max_entries], count: 0, is_newest_open: false }
}

pub fn Phrases.clear(edit self) {
  @count = 0
  @is_newest_open = false
}

pub fn Phrases.has(self, code: Code) -> Bool {
  index = code - first_entry_code
  code < 256 or (0 <= index < @count and @entries[index].length() <= max_length)
}

pub fn Phrases.length(self, code: Code) -> Length {
  proved require @has(code)

  if code < 256 { 1 } else { @entries[code - first_entry_code].length() }
}

// Writes the code's phrase, which has to fill `output` exactly, and adds the entry that it starts.
pub fn Phrases.expand(edit self, code: Code, edit output: [u8]) {
  proved require @has(code), output.size == @length(code)

  // An entry knows only its last byte, so the phrase is written from its end.
  var rest = code
  for at in reverse 1..output.size {
    // `rest` is the code for the part that is still to be written.
    invariant @has(rest) and @length(rest) == at

    entry = @entries[rest - first_entry_code]
    output[at] = entry.last_byte()
    rest = entry.prefix()
  }

  output[0] = u8(rest)
  @learn(code, output[0], output.size)
}

fn Phrases.learn(edit self, code: Code, first_byte: u8, length: Length) {
  proved require @has(code), length == @length(code)

  if @is_newest_open {
    newest = @entries[@count - 1]
    @entries[@count - 1] = Entry(newest.prefix(), first_byte, newest.length())
  }

  @is_newest_open = @count < max_entries
  if @is_newest_open {
    // If the next code uses this entry while it's open, the next phrase starts as this one does.
    // So this phrase's first byte is the right one to hold until then.
    @entries[@count] = Entry(code, first_byte, length + 1)
    @count += 1
  }
}
