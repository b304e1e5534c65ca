// Joins codes into the stream's bytes.

part of encoder

// Holds the bits that haven't been written yet.
type CodeWriter { bits: u64 = 0, bit_count: Int = 0 } where 0 <= bit_count <= 60
  claim @bits < 1 << @bit_count

spec fn CodeWriter.waiting(self) -> [Bool] { bits_of(@bits, @bit_count) }

// A writer that isn't full has room for two more codes and padding, or for a change of color's
// three.
fn CodeWriter.is_full(self) -> Bool { @bit_count >= 32 }

inline fn CodeWriter.write(edit self, code: Code, width: Width) {
  // No code loses a bit, or spills into the next.
  require @bit_count + width <= 60
  proved require code < 1 << width
  claim @waiting() == (old self).waiting() + bits_of(u64(code), width)
    and @bit_count == old @bit_count + width

  proof words_join(@bits, @bit_count, u64(code), width)
  @bits |= u64(code) << @bit_count
  @bit_count += width
}

// Writes the phrase that comes just before the end code or a color's reset, and returns how many
// entries the decoder then has, which sets the width of that code. The decoder starts an entry for
// every phrase, even this one, though the encoder will never need it.
inline fn CodeWriter.write_last_phrase(
  edit self,
  phrase: Phrase,
  entries: EntryCount,
) -> EntryCount {
  require not @is_full()
  proved require phrase < first_entry_code + entries
  claim @waiting() == (old self).waiting() + bits_of(u64(phrase), code_width(entries))
    and @bit_count == old @bit_count + code_width(entries)
  claim result == min(entries + 1, max_entries)

  @write(phrase, code_width(entries))
  min(entries + 1, max_entries)
}

fn CodeWriter.pad(edit self) {
  spec padding = (8 - old @bit_count % 8) % 8

  require @bit_count <= 56
  claim @waiting() == (old self).waiting() + bits_of(0, padding)
    and @bit_count == old @bit_count + padding

  proof words_join(@bits, @bit_count, 0, padding)
  @bit_count = @bit_count.round_up(8)
}

// Writes as many whole bytes as fit, and returns how many that was.
fn CodeWriter.drain(edit self, edit output: [u8]) -> Size {
  claim result == min(old @bit_count / 8, output.size) and @bit_count == old @bit_count - 8 * result
  claim bits_in(output[..result]) + @waiting() == (old self).waiting()
  claim output[result..] == (old output)[result..]

  size = min(@bit_count / 8, output.size)
  for at in 0..size {
    output[at] = u8.wrap(@bits)
    @bits >>= 8
  }

  @bit_count -= 8 * size
  size
}

// Like `drain`, but with no branch, for a writer that has one code and at most part of a byte.
inline fn CodeWriter.drain_code(edit self, edit output: [u8]) -> Size {
  require output.size >= 2, 8 <= @bit_count < 24
  claim result == old @bit_count / 8 and @bit_count == old @bit_count % 8
  claim bits_in(output[..result]) + @waiting() == (old self).waiting()
  claim output[result..] == (old output)[result..]

  size = @bit_count >> 3
  output[size - 1] = u8.wrap(@bits >> 8)
  output[0] = u8.wrap(@bits)
  @bits >>= 8 * size
  @bit_count &= 7
  size
}
