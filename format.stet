// The packed stream. It has no header, and is a series of codes and then a checksum:
//
//   0 to 255      that byte
//   256           reset: empty the dictionary
//   257           the end of the codes. The rest of its last byte is padding
//   258 to 1023   an entry of the dictionary
//
// Each code for a byte or an entry adds an entry, until there are 766. The new entry is that code's
// phrase plus the first byte of the next phrase, and the very next code may already use it.
//
// Codes are written lowest bit first, and are just wide enough for the newest entry: 9 bits while
// there are up to 254 entries, and 10 after that. A code above the newest entry is impossible.
//
// No phrase is longer than 256 bytes. An entry that would be still takes up a code, but that code
// is impossible too.
//
// Wider codes would need a dictionary that doesn't fit in four kilobytes.
//
// The checksum follows the byte in which the end code ends. It's the CRC-32, as in zip and PNG, of
// all the bytes before it, padding included, and is written in four bytes, lowest first.

pub const reset_code = 256
pub const end_code = 257
pub const first_entry_code = 258
pub const code_count = 1024
pub const max_entries = code_count - first_entry_code

// This many codes have 9 bits, at the start and after each reset.
pub const narrow_codes = 512 - end_code

// The decoder has to be able to hold a whole phrase, and still leave room for its stack.
pub const max_length = 256

pub const checksum_size = 4

pub type Code = Int where 0 <= it < code_count
pub type EntryCount = Int where 0 <= it <= max_entries
pub type Length = Int where 1 <= it <= max_length
pub type Width = Int where 9 <= it <= 10

// Returns the width in bits of the next code, given how many entries the dictionary has.
pub fn code_width(entries: EntryCount) -> Width {
  // Every possible code fits, and no bit is wasted.
  claim 1 << (result - 1) <= end_code + entries < 1 << result

  if entries < narrow_codes { 9 } else { 10 }
}

// How many bytes a call read from the start of its input, and wrote at the start of its output.
pub data Progress { consumed: Size, written: Size }
