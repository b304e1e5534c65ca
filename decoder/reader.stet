// Cuts codes out of the stream's bytes.

part of decoder

// Holds the bits that have been read but not yet used, and the offset of the stream's next byte.
type CodeReader { bits: u32, bit_count: i32, offset: Int } where 0 <= bit_count <= 9
  claim @offset >= 0 and @bits < 1 << @bit_count

spec fn CodeReader.waiting(self) -> [Bool] { bits_of(@bits, @bit_count) }

// Reads the next code from `input[at..]`, or returns none after keeping all that there was of it.
fn CodeReader.read(edit self, input: [u8], edit at: Size, width: Width) -> Code? {
  require at <= input.size
  proved require @bit_count < width
  claim old at <= at <= input.size
  claim @bit_count == old @bit_count + 8 * (at - old at) - if result is none { 0 } else { width }
  claim if result is none { at == input.size and @bit_count < width } else { @bit_count < 8 }
  claim @offset == old @offset + (at - old at)
  claim if result is some(code) { code < 1 << width }
  claim (old self).waiting() + bits_in(input[old at..at])
    == if result is some(code) { bits_of(u64(code), width) + @waiting() } else { @waiting() }

  // Two bytes are always enough. Without that bound the loop is vectorized, which takes more stack.
  for taken in 0..2 {
    invariant at == old at + taken

    if @bit_count >= width { break }
    if at == input.size { return none }
    proof takes_byte(@bits, @bit_count, input, old at, at)
    @bits |= u32(input[at]) << @bit_count
    @bit_count += 8
    @offset = count_after(@offset, 1)
    at += 1
  }

  code = Int(@bits) & ((1 << width) - 1)
  @bits >>= width
  @bit_count -= i32(width)
  code
}

// Moves on to where this many bits of the input have been used, as if their codes had been read.
// Returns how many bytes that takes.
inline fn CodeReader.skip_to(edit self, input: [u8], bits_used: Size) -> Size {
  require 0 < bits_used <= 8 * input.size
  proved require @offset <= Int.max_value() - input.size
  claim result == (bits_used + 7) / 8 and @offset == old @offset + result
  claim @bit_count == 8 * result - bits_used and @waiting() == bits_in(input)[bits_used..8 * result]

  size = (bits_used + 7) / 8
  @bit_count = i32(8 * size - bits_used)
  @bits = u32(input[size - 1]) >> (8 - @bit_count)

  @offset += size
  size
}
