import codec
import crc
import ./damaged { Damaged }
import ./decoder { Decoder }
import ./driving { Jammed, bookmark_after, listed }
import ./harming { forged, with_bit_flipped }
import ./known { flush_reset, idle_resets, long_zigzag, two_resets }
import ./plain
import ./samples { Cut, Journey, Sample, bytes_of, noise, unrepeated }
import ./stitchpack { bookmarks, pack, unpack }

fn Bookmark.numbers(self) -> (Int, Int) { (@position, @offset) }

test "a decoder gives the bookmark of the last reset that it has consumed" {
  size = each(0..=16)
  bookmark = bookmark_after(two_resets[..size], each(1..=16), each(1, 2, 64))
  expect bookmark.numbers() == if size < 5 { (0, 0) } else if size < 8 { (4, 5) } else { (7, 8) }
  expect bookmark == bookmark_after(two_resets[..bookmark.offset])
  expect (bookmark == Bookmark.start()) == (size < 5)
}

test "it does so between any two calls, whatever the stream" (
  journey: Journey,
  piece: Cut,
  room: Cut,
) {
  stream = journey.stream()
  expected = plain.bookmarks(stream)
  var decoder = Decoder(), buffer = List.filled(room, u8(0)), at = 0
  loop {
    progress = decoder.unpack_some(stream[at..].first_items(piece), edit buffer) catch _ { break }
    if progress.consumed + progress.written == 0 { break }
    at += progress.consumed
    bookmark = decoder.bookmark()
    expect bookmark.numbers() == expected[expected.partition_point(mark => mark.1 <= at) - 1]
  }

  last = decoder.bookmark()
  expect last.numbers() == expected.last()
  expect last.checksum == crc.crc32(0, stream[..last.offset])
}

test "it still does after a failed send, which may have lost bytes from before the bookmark" {
  var decoder = Decoder(), buffer = [u8(0); 5]
  expect decoder.push(two_resets, edit buffer, _ => fail Jammed {}) fails Jammed {}
  expect decoder.bookmark() == bookmark_after(two_resets[..5])
}

test "the bookmarks of streams that were worked by hand" {
  expect listed(two_resets) == [(0, 0), (4, 5), (7, 8)]
  expect listed(idle_resets) == [(0, 0), (0, 2), (0, 3), (1, 5)]
  expect listed(flush_reset) == [(0, 0), (7, 9)]
  expect listed(pack([])) == [(0, 0)]
  expect unpack(two_resets) == "ABABCCCDE".bytes
  expect unpack(idle_resets) == "A".bytes
  expect unpack(flush_reset) == "AAAAAAAB".bytes
  expect bookmarks(two_resets[..15]) fails Damaged.ended_early
}

test "the bookmarks of a long zigzag" {
  stream = pack(long_zigzag())
  expect stream.size == 28_728
  expect listed(stream) == [
    (0, 0),
    (713_089, 5090),
    (1_426_178, 10_179),
    (2_139_267, 15_269),
    (2_852_356, 20_358),
    (3_565_445, 25_447),
  ]
}

test "a list has every bookmark, or fails as unpacking does" (journey: Journey, piece: Cut) {
  stream = journey.stream()
  _ = unpack(stream) catch Damaged(damage) {
    _ = bookmarks(stream) catch listing_damage {
      expect listing_damage == damage
      return
    }

    panic("a damaged stream was listed")
  }

  expect listed(stream) == plain.bookmarks(stream)
  expect bookmarks(stream).last() == bookmark_after(stream, piece)
}

// Returns how far each bookmark of the design's stream is from the one before, in both numbers.
fn gaps(design: [u8]) -> List<(Int, Int)> {
  marks = listed(pack(design))
  List.filled_by(marks.size - 1, i => (marks[i + 1].0 - marks[i].0, marks[i + 1].1 - marks[i].1))
}

test "bookmarks are as far apart as docs/streams.md says" (sample: Sample, seed: u8) {
  for (bytes, packed_bytes) in gaps(bytes_of(sample) + noise(seed, 3000)) {
    expect 768 <= bytes <= 1_015_936 and 929 <= packed_bytes <= 5090
  }
}

test "and they can be just that far, or that near" {
  expect gaps(List.filled(1_100_000, u8(7))) == [(1_015_936, 5090)]
  expect gaps(unrepeated(2000)) == [(768, 930), (768, 929)]
}

test "a stored bookmark that was worked out with zlib's CRC" {
  expect codec.hex(bookmarks(two_resets)[1].to_bytes())
    == "04000000000000000500000000000000aa8bf7830403ffe03d0b"
}

test "a stored bookmark reads back the same" (journey: Journey) {
  bookmark = bookmark_after(journey.stream())
  expect Bookmark.from_bytes(bookmark.to_bytes()) == bookmark
}

test "but not with a flipped bit, or a byte more or less" {
  for bookmark in bookmarks(pack(long_zigzag())) {
    stored = copy bookmark.to_bytes()[..]
    expect Bookmark.from_bytes(stored) == bookmark
    expect Bookmark.from_bytes(stored[..stored.size - 1]) fails :bad_bookmark
    expect Bookmark.from_bytes(stored + [0]) fails :bad_bookmark
    for bit in 0..8 * stored.size {
      expect Bookmark.from_bytes(with_bit_flipped(stored, bit)) fails :bad_bookmark
    }
  }
}

test "blank memory isn't a bookmark" {
  blank = List.filled(each(0, bookmark_size), each(u8(0), u8(0xff)))
  expect Bookmark.from_bytes(blank) fails :bad_bookmark
  expect "{BookmarkError.bad_bookmark}" == "these bytes aren't a stored bookmark"
}

test "nor are fields that no stream could give, even with the right CRC" {
  most = (u64(1) << 62) - 1
  furthest = forged(most, most, 9, 7, 127)
  expect Bookmark.from_bytes(furthest).to_bytes()[..] == furthest

  too_far = each(most + 1, 2 * most + 1, ~u64(0))
  expect Bookmark.from_bytes(forged(too_far, 5, 9, 0, 0)) fails :bad_bookmark
  expect Bookmark.from_bytes(forged(4, too_far, 9, 0, 0)) fails :bad_bookmark
  expect Bookmark.from_bytes(forged(4, 5, 9, each(8, 255), 0)) fails :bad_bookmark
  expect Bookmark.from_bytes(forged(4, 5, 9, 3, 8)) fails :bad_bookmark
}
