// The design's bytes that have been unpacked, but that the caller has had no room for yet.

part of decoder

// A run may go on for one short phrase after it has filled `max_length` bytes.
const overrun = max_short_length

type HeldOffset = Int where 0 <= it <= max_length + overrun

// Phrases are written here, and then copied out. The caller is still owed `bytes[start..end]`.
type Held {
  bytes: [u8; max_length + overrun] = [0; max_length + overrun],
  start: u16 = 0,
  end: u16 = 0,
} where start <= end <= max_length + overrun

fn Held.size(self) -> Size { @end - @start }
spec fn Held.owed(self) -> [u8] { @bytes[@start..@end] }

// Writes as many bytes as fit, and returns how many that was.
fn Held.release(edit self, edit output: [u8]) -> Size {
  claim result == min((old self).size(), output.size) and @size() == (old self).size() - result
  claim output[..result] + @owed() == (old self).owed()
    and output[result..] == (old output)[result..]

  size = min(@size(), output.size)
  output[..size].copy_from(@bytes[@start..Int(@start) + size])
  @start += u16(size)
  size
}

// A copy of a fixed size has no branch to mispredict.
inline fn Held.move_to_front(edit self) {
  require @size() <= overrun
  claim @owed() == (old self).owed() and @start == old @start - min(old @start, max_length)

  from = min(@start, max_length)
  @bytes.copy_items(from, 0, overrun)
  (@start, @end) = (@start - from, @end - from)
}
