// The checksum that the stream itself gives. It isn't judged until all of it has arrived.

part of decoder

type Trailer { bytes: [u8; checksum_size] = [0; checksum_size], size: u8 = 0 }
  where size <= checksum_size

fn Trailer.is_whole(self) -> Bool { @size == checksum_size }
spec fn Trailer.arrived(self) -> [u8] { @bytes[..@size] }

// Takes as many bytes as it lacks, or as the input has, and returns how many that was.
inline fn Trailer.fill_from(edit self, input: [u8]) -> Size {
  claim result == min(checksum_size - old @size, input.size)
  claim @arrived() == (old self).arrived() + input[..result]

  count = min(checksum_size - Int(@size), input.size)
  @bytes[@size..Int(@size) + count].copy_from(input[..count])
  @size += u8(count)
  count
}
