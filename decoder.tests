import ./driving { unpack_by_push }
import ./harming { with_bit_flipped }
import ./known { zigzag }
import ./plain
import ./samples { Climb, Cut, Sample, WideCut, bytes_of, noise }

test "a stream that was worked by hand" {
  stream: [u8] = [0x61, 0xc4, 0x08, 0x24, 0x18, 0x10, 0xa9, 0x7d, 0xa3, 0x0b]
  expect unpack_by_push(stream, each(1, 6, 10), each(1, 2, 7)) == (copy "abababa".bytes, :complete)
}

test "a stream may reset at any point" (sample: Sample, period: u16, piece: Cut, room: Cut) {
  input = bytes_of(sample)
  stream = plain.to_stream(plain.to_codes(input, lengths => lengths.size > period))
  expect unpack_by_push(stream, piece, room) == (input, :complete)
}

test "a reset just where the codes widen, or the dictionary fills" {
  input = noise(1, 1700)
  period = each(254, 255, 256, 765, 766, 767)
  stream = plain.to_stream(plain.to_codes(input, lengths => lengths.size == period))
  expect unpack_by_push(stream, 100, 100) == (input, :complete)
}

test "the longest possible phrase, and one that's a byte longer" {
  // Each code uses the entry that the one before it made, so code 512 has 256 bytes.
  start = [7] + List.filled_by(255, i => 258 + i)
  room = each(100, 255, 256)
  so_far = List.filled(256 * 257 / 2, u8(7))
  again = unpack_by_push(plain.to_stream(start + [512, 257]), 9, room)
  expect again == (so_far + so_far[..256], :complete)

  too_long = unpack_by_push(plain.to_stream(start + [513, 257]), 9, room)
  expect too_long == (so_far, :impossible_code(289))
}

test "however it's cut, a stream that reaches the longest phrase is read as the plain version does" (
  climb: Climb,
  entries_back: List<u8>,
  piece: WideCut,
  room: WideCut,
) {
  set_time_limit(120s)
  input = climb.bytes()
  codes = plain.to_codes(input, _ => false)
  expect unpack_by_push(plain.to_stream(codes), piece.size(), room.size()) == (input, :complete)

  // No encoder would go on like this. Some of these recent entries are a byte too long to use.
  phrases = codes[..codes.size - 1]
  stream =
    plain.to_stream(phrases + entries_back.map(back => 257 + phrases.size - back % 32) + [257])
  expect unpack_by_push(stream, piece.size(), room.size()) == plain.unpack(stream)
}

test "phrases of every length, with any room for them" {
  // The phrases grow by a byte at a time, to about 150.
  input = noise(5, 3).repeat(11_000)
  stream = plain.to_stream(plain.to_codes(input, _ => false))
  expect unpack_by_push(stream, each(5, 1000), each(8, 9, 10, 61, 62, 256)) == (input, :complete)
}

test "a stream that's cut short anywhere ends early" {
  stream = plain.to_stream(plain.to_codes(noise(2, 400), lengths => lengths.size == 300))
  for size in 0..stream.size {
    expect unpack_by_push(stream[..size], 64, 64).1 == :ended_early
  }
}

test "the newest entry is possible, and the code after it isn't" {
  phrases = each(1, 2, 253, 255, 256, 765)
  start = List.filled(phrases, 65)
  expect unpack_by_push(plain.to_stream(start + [257 + phrases, 257]), 64, 64).1 == :complete

  (output, ending) = unpack_by_push(plain.to_stream(start + [258 + phrases, 257]), 64, 64)
  expect ending is :impossible_code(_)
  expect output.size == phrases
}

test "no entry exists at the start, or after a reset" {
  expect unpack_by_push(plain.to_stream([258, 257]), 9, 9).1 == :impossible_code(1)
  expect unpack_by_push(plain.to_stream([1, 2, 256, 258, 257]), 9, 9).1 == :impossible_code(4)
}

test "a decoder that has met an impossible code keeps failing" {
  var decoder = Decoder(), buffer = [u8(0); 9]
  progress = decoder.unpack_some(plain.to_stream([65, 300]), edit buffer)
  expect progress == Progress { consumed: 3, written: 1 }
  expect decoder.unpack_some(plain.to_stream([257]), edit buffer) fails :impossible_code(2)
  expect decoder.unpack_some([], edit buffer) fails :impossible_code(2)
  expect decoder.finish() fails :impossible_code(2)
}

test "it stops at the end of the stream, so that other data can follow" {
  stream = plain.to_stream(List.filled(each(0..9), 65) + [257])
  var decoder = Decoder(), buffer = [u8(0); 9]
  expect not decoder.is_finished()
  expect decoder.unpack_some(stream + [1, 2, 3], edit buffer).consumed == stream.size
  expect decoder.is_finished()
  expect decoder.unpack_some([1, 2, 3], edit buffer) fails :trailing_bytes(_)
}

test "a call reads only the codes that it needs, and leaves the rest of the output alone" (
  sample: Sample,
  room: u16,
) {
  stream = plain.pack(bytes_of(sample))
  var decoder = Decoder(), buffer = List.filled(room % 1000, u8(0xaa))
  progress = decoder.unpack_some(stream, edit buffer)
  expect buffer[..progress.written] == bytes_of(sample).first_items(buffer.size)
  expect buffer[progress.written..].all(byte => byte == 0xaa)
  expect plain.unpack(stream[..progress.consumed - 1]).0.size <= buffer.size
}

test "any bytes are read as the plain version reads them" (stream: [u8], piece: Cut, room: Cut) {
  expect unpack_by_push(stream, piece, room) == plain.unpack(stream)
}

test "so is a stream with a flipped bit" (sample: Sample, bit: u16, piece: Cut, room: Cut) {
  intact = plain.to_stream(plain.to_codes(bytes_of(sample), lengths => lengths.size == 900))
  stream = with_bit_flipped(intact, Int(bit) % (8 * intact.size))
  outcome = unpack_by_push(stream, piece, room)
  expect outcome == plain.unpack(stream)
  expect outcome.1 != :complete
}

// Tries every size of piece, with buffers from one byte to more than these designs need.
fn unpack_each_way(stream: [u8]) -> (List<u8>, plain.Ending) {
  unpack_by_push(stream, each(1..=stream.size), each(1, 2, 5, 64))
}

const stream_of_41: [u8] = [0x41, 0x02, 0x02, 0x4b, 0x3d, 0x21, 0x52]

test "a changed move is delivered, and then the checksum is wrong" {
  var stream = plain.pack(zigzag(3))
  stream[0] = 0x29
  expect unpack_each_way(stream) == ([u8(0x29), 0x03, 0xd8, 0x03].repeat(3), :wrong_checksum(14))
}

test "each bit of a stream, flipped alone, gives some error" {
  stream = plain.pack(zigzag(3))
  (piece, room) = (each(1..=15), each(1, 5, 64))
  for bit in 0..120 {
    flipped = with_bit_flipped(stream, bit)
    expect unpack_by_push(flipped, piece, room).1 != :complete
  }
}

test "so does a flip that makes an earlier end, whose checksum is right" {
  // The first code becomes the end code. The design is crafted so that its checksum follows.
  stream = plain.pack([0x01, 0x00, 0xca, 0xa2, 0xfc, 0x01])
  expect unpack_each_way(with_bit_flipped(stream, 8)) == ([], :trailing(6))
}

test "with only part of a checksum, right or wrong, the stream has ended early" {
  expect unpack_each_way(stream_of_41[..each(3..=6)]) == ([0x41], :ended_early)
  expect unpack_by_push([0x41, 0x02, 0x02, 0, 0, 0], each(1, 4, 6), 1) == ([0x41], :ended_early)
}

test "a decoder isn't finished until the checksum's last byte, and reads no further" {
  size = each(3..=6)
  var decoder = Decoder(), buffer = [u8(0); 1]
  progress = decoder.unpack_some(stream_of_41[..size], edit buffer)
  expect progress == Progress { consumed: size, written: 1 }
  expect not decoder.is_finished()
  expect decoder.finish() fails :ended_early

  // The checksum needs no room for output.
  expect decoder.unpack_some(stream_of_41[size..] + [0xff], edit buffer[..0]).consumed == 7 - size
  expect decoder.is_finished()
}

test "trailing bytes start after the checksum" {
  expect unpack_each_way(stream_of_41 + [0xff]) == ([0x41], :trailing(7))

  var decoder = Decoder(), buffer = [u8(0); 1]
  expect decoder.unpack_some(stream_of_41 + [0xff], edit buffer).consumed == 7
  expect decoder.is_finished()
}

const wrong_and_trailing: [u8] = [0x41, 0x02, 0x02, 0x4a, 0x3d, 0x21, 0x52, 0xff]

test "a wrong checksum comes before trailing bytes" {
  expect unpack_each_way(wrong_and_trailing) == ([0x41], :wrong_checksum(6))
}

test "an impossible code comes before a wrong checksum" {
  expect unpack_each_way([0x41, 0x06, 0x06, 0x04, 0, 0, 0, 0]) == ([0x41], :impossible_code(2))
}

test "a decoder that has met a wrong checksum keeps failing" {
  var decoder = Decoder(), buffer = List.filled(each(1, 9), u8(0))
  expect decoder.unpack_some(wrong_and_trailing, edit buffer)
    == Progress { consumed: 7, written: 1 }

  more = stream_of_41[..each(0, 1, 7)]
  expect decoder.unpack_some(more, edit buffer) fails :wrong_checksum(6)
  expect decoder.push(more, edit buffer, _ => {}) fails :wrong_checksum(6)
  expect decoder.finish() fails :wrong_checksum(6)
  expect not decoder.is_finished()
}

test "the checksum covers the padding" {
  expect unpack_each_way([0x01, 0x81, 0x28, 0x13, 0xc5, 0x2f]) == ([], :wrong_checksum(5))
}

test "but the padding needn't be zero" {
  expect unpack_each_way([0x01, 0x81, 0x08, 0x90, 0x7d, 0xc2]) == ([], :complete)
}
