import random
import sim
import tasks
import ./demo/designs
import ./demo/shop
import ./driving { pack_by_pull }
import ./plain
import ./samples {
  Climb, Colorful, Cut, Sample, WideCut, bytes_of, colorful_bytes, noise, unrepeated,
}

test "streams that were worked by hand" {
  expect pack_by_pull("", [1], 1) == [0x01, 0x01, 0x28, 0x13, 0xc5, 0x2f]
  expect pack_by_pull("a", [1], 1) == [0x61, 0x02, 0x02, 0xab, 0x7b, 0x6c, 0x6a]
  expect pack_by_pull("abababa", [each(1, 7)], each(1, 9))
    == [0x61, 0xc4, 0x08, 0x24, 0x18, 0x10, 0xa9, 0x7d, 0xa3, 0x0b]
}

// An encoder starts out expecting rough stitches. After these, it has a new dictionary for smooth
// ones.
fn smooth_start() -> List<u8> { noise(11, 60).repeat(110) + noise(12, 60) }

fn each_start() -> List<u8> {
  if each(false, true) { smooth_start() } else { [] }
}

fn is_rough_after(input: [u8]) -> Bool {
  var encoder = Encoder(), buffer = [u8(0); 99]
  encoder.push(input, edit buffer, _ => {})
  expect encoder.codes.trie.count < 100
  encoder.codes.trie.is_rough
}

test "each dictionary is arranged for stitches like the last one's" {
  expect is_rough_after([])
  expect not is_rough_after(smooth_start())
  expect is_rough_after(smooth_start() + noise(13, 780))

  // Most of these entries are too long to use, and so have no children.
  expect not is_rough_after(List.filled(170_000, u8(7)) + noise(14, 80))
}

test "however the input is cut, the stream is the plain version's" (
  sample: Sample,
  starts_smooth: Bool,
  cuts: List<Cut>,
  room: Cut,
) {
  input = (if starts_smooth { smooth_start() } else { [] }) + bytes_of(sample)
  expect pack_by_pull(input, cuts.map(cut => Int(cut)) + [1000], room) == plain.pack(input)
}

test "a stream may end just where the codes widen, or the dictionary fills" {
  size = each(253, 254, 255, 256, 257, 765, 766, 767, 768, 769)
  input = unrepeated(size)
  expect plain.to_codes(input, _ => false).size == size + 1
  expect pack_by_pull(input, [each(1, 1000)], 1) == plain.pack(input)
}

test "a long design, with many resets" {
  input = designs.made_up(5, 200_000)
  expect plain.to_codes(input, plain.is_reset_due).count(code => code == 256) >= 10
  expect pack_by_pull(input, [each(1, 4096)], 3) == plain.pack(input)
}

test "a shop's straight and curved designs" (seed: u8, is_curved: Bool) {
  var rng = random.new(seed)
  input = shop.design(edit rng, 20_000, is_curved)
  expect pack_by_pull(input, [256], 256) == plain.pack(input)
}

fn packed_size(input: [u8]) -> Size { pack_by_pull(input, [999], 99).size }

// How many more bytes it takes to pack the two together than apart.
fn waste(before: [u8], after: [u8]) -> Int {
  packed_size(before + after) - packed_size(before) - packed_size(after)
}

test "an old pattern that's no use wastes at most one dictionary's worth of codes" {
  before = each(noise(6, 5000), noise(7, 12).repeat(1000))
  expect waste(before, noise(9, 10).repeat(3000)) <= 766 * 10 / 8
}

// The ratio rises here and then stays put, far below what a fresh dictionary would give.
test "a dictionary that's only a little use is replaced once it's old" {
  // This design ends when the dictionary has room for only a little of the next pattern.
  expect waste(designs.made_up(8, 20_000), noise(9, 10).repeat(20_000)) <= 4096 * 10 / 8
  expect waste(noise(10, 4000).map(byte => byte % 4), List.filled(200_000, u8(0))) <= 4096 * 10 / 8
}

test "a run that reaches the longest phrase, and one that then changes" {
  last_run = List.filled(each(255, 256, 257, 1000), u8(7))
  input = each_start() + List.filled(40_000, u8(7)) + [8] + last_run
  expect pack_by_pull(input, [each(1, 256, 50_000)], 5) == plain.pack(input)
}

test "however it's cut, so is the stream of an input that reaches the longest phrase" (
  climb: Climb,
  starts_smooth: Bool,
  first_cut: WideCut,
  more_cuts: List<WideCut>,
  room: WideCut,
) {
  set_time_limit(120s)
  input = (if starts_smooth { smooth_start() } else { [] }) + climb.bytes()
  var longest = 0
  codes = plain.to_codes(input, lengths => {
    longest = max(longest, lengths[lengths.size - 1])
    plain.is_reset_due(lengths)
  })

  expect longest == 256
  cuts = ([first_cut] + more_cuts).map(cut => Int(cut.size()))
  expect pack_by_pull(input, cuts, room.size()) == plain.to_stream(codes)
}

test "one phrase may be extended by every byte" {
  input = each_start() + noise(3, 1500).flat_map(byte => [byte, 0])
  expect pack_by_pull(input, [100], 100) == plain.pack(input)
}

test "two-byte phrases may all have the same hash" {
  input = each_start() + noise(3, 1500).flat_map(byte => [byte *% 248, byte])
  expect pack_by_pull(input, [100], 100) == plain.pack(input)
}

test "an empty piece at the start changes nothing" {
  var encoder = Encoder(), buffer = [u8(0); 9]
  expect encoder.pack_some([], edit buffer) == Progress { consumed: 0, written: 0 }
  written = encoder.finish_some(edit buffer)
  expect buffer[..written] == plain.pack([])
}

test "with no room for output it stops, and loses nothing" {
  input = noise(4, 50)
  var encoder = Encoder(), buffer = [u8(0); 100]
  progress = encoder.pack_some(input, edit buffer[..0])
  expect progress.consumed < input.size and progress.written == 0
  expect encoder.finish_some(edit buffer[..0]) == 0 and not encoder.is_finished()

  written = encoder.finish_some(edit buffer)
  expect buffer[..written] == plain.pack(input[..progress.consumed])
  expect encoder.is_finished() and encoder.finish_some(edit buffer) == 0
}

test "it isn't finished until it has written the checksum's last byte" {
  room = each(0..=7)
  var encoder = Encoder(), buffer = [u8(0xaa); 7]
  written = encoder.finish_some(edit buffer[..room])
  expect written == min(room, 6) and encoder.is_finished() == (room >= 6)
  expect encoder.finish_some(edit buffer[written..]) == 6 - written and encoder.is_finished()
  expect buffer == [0x01, 0x01, 0x28, 0x13, 0xc5, 0x2f, 0xaa]
}

test "a call leaves the rest of the output alone" (sample: Sample, cut: Cut) {
  var encoder = Encoder()
  for piece in bytes_of(sample).chunks(cut) {
    var buffer = [u8(0xaa); 64]
    progress = encoder.pack_some(piece, edit buffer)
    expect progress.consumed == piece.size
    expect buffer[progress.written..].all(byte => byte == 0xaa)
  }
}

test "input after the end is the caller's mistake" {
  marked_colors = each(false, true)
  sim.allow_panics(1)
  expect tasks.isolated(() => {
    var encoder = Encoder(marked_colors), buffer = [u8(0); 9]
    _ = encoder.finish_some(edit buffer)
    encoder.pack_some("a", edit buffer)
  }) fails tasks.StopReport { .. }
}

test "but an empty piece after the end isn't input" {
  var encoder = Encoder(), buffer = [u8(0); 9]
  _ = encoder.finish_some(edit buffer)
  expect encoder.pack_some([], edit buffer) == Progress { consumed: 0, written: 0 }
  expect encoder.is_finished()
}

test "however it's cut, a marked stream is the plain version's" (
  patches: Colorful,
  starts_smooth: Bool,
  cuts: List<Cut>,
  room: Cut,
) {
  input = (if starts_smooth { smooth_start() } else { [] }) + colorful_bytes(patches)
  sizes = cuts.map(cut => Int(cut)) + [1000]
  expect pack_by_pull(input, sizes, room, marked_colors: true)
    == plain.pack(input, marked_colors: true)
}

fn expect_marked_like_plain(input: [u8]) {
  expected = plain.pack(input, marked_colors: true)
  for cut in [1, 2, 3, 50_000] {
    expect pack_by_pull(input, [cut], 1, marked_colors: true) == expected
  }
}

test "a color may end just where the codes widen, the dictionary fills or the ratio slips" {
  phrases = each(253, 254, 255, 256, 257, 765, 766, 767, 768, 769, 770)

  // Each byte is a phrase. If that would leave half a step, 0 and 1 come again as one phrase.
  start = unrepeated(phrases - 1 - phrases % 2)

  // The change's first byte extends only the first of these.
  color = start + [u8(0), 1].repeat(phrases % 2) + [each(u8(0x7f), u8(0x40))]
  expect color.size % 2 == 0 and plain.to_codes(color, _ => false).size == phrases + 1
  expect_marked_like_plain(color + [0x80, 3, 0x80, 3, 7])
}

test "a change's first byte may make the longest phrase, or follow it" {
  // The run's first 32,896 bytes end with a phrase of 256, and those after them are all as long.
  start = [u8(7)].repeat(each(0, 1))
  expect_marked_like_plain(start + List.filled(32_896 + each(254..=258), u8(0x80)) + [3, 0x80, 3])
}

test "a change of color depends on the bytes that are consumed, and not on those offered" (
  patches: Colorful,
  offers: List<(Cut, u8)>,
) {
  // Whatever a call leaves is never offered again, and it may have no room for output.
  var encoder = Encoder(marked_colors: true), buffer = [u8(0); 99]
  var design = List<u8>(), stream = List<u8>()
  for at, piece in colorful_bytes(patches).chunks(7).list() {
    (size, room) = offers.get(at % (offers.size + 1)) else (7, 0)
    progress = encoder.pack_some(piece.first_items(size), edit buffer[..room % 3])
    design.extend(piece[..progress.consumed])
    stream.extend(buffer[..progress.written])
  }

  encoder.finish(edit buffer, bytes => stream.extend(bytes))
  expect stream == plain.pack(design, marked_colors: true)
}
