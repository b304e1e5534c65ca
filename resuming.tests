// Taking up a design part way.

import ./driving { bookmark_after, pull_all, push_all }
import ./harming { forged, with_noise }
import ./known { flush_reset, idle_resets, long_zigzag, two_colors, two_colors_marked, two_resets }
import ./plain { Ending }
import ./samples { Cut, Journey }
import ./stitchpack { Bookmark, BookmarkError, Decoder, bookmarks, pack }

test "resuming gives what unpacking from the start does, whatever the stream" (
  journey: Journey,
  which: u16,
  skip: u16,
  piece: Cut,
  room: Cut,
) {
  stream = journey.stream()
  marks = plain.bookmarks(stream)
  offset = marks[Int(which) % marks.size].1
  bookmark = Bookmark.from_bytes(bookmark_after(stream[..offset]).to_bytes())
  size = plain.unpack(stream).0.size
  anywhere = bookmark.position + Int(skip) % (size - bookmark.position + 1)
  for position in [bookmark.position, anywhere, size, size + 1] {
    expected = plain.resume(stream, position)
    var pushed = Decoder.resume(bookmark, position), pulled = Decoder.resume(bookmark, position)
    expect push_all(edit pushed, stream[offset..], piece, room) == expected
    expect pull_all(edit pulled, stream[offset..], piece, room) == expected
    expect pushed.bookmark() == bookmark_after(stream) and pulled.bookmark() == pushed.bookmark()
  }
}

// Tries both ways of streaming, every size of piece and several of buffer, with the bookmark as it
// is and read back. Returns what came of it, and the decoder's bookmark at the end.
fn resume_each_way(stream: [u8], bookmark: Bookmark, position: Int) -> (Text, Ending, Bookmark) {
  start = if each(false, true) { Bookmark.from_bytes(bookmark.to_bytes()) } else { bookmark }
  var decoder = Decoder.resume(start, position)
  expect decoder.bookmark() == bookmark

  rest = stream[bookmark.offset..]
  (piece, room) = (each(1..=rest.size), each(1, 2, 5, 64))
  (output, ending) = if each(false, true) {
    pull_all(edit decoder, rest, piece, room)
  } else {
    push_all(edit decoder, rest, piece, room)
  }

  expect decoder.is_finished() == (ending is :complete | :trailing(_))
  (output.utf8_lossy(), ending, decoder.bookmark())
}

// These are two_resets' bookmarks after its start.
fn at_4() -> Bookmark { bookmarks(two_resets)[1] }
fn at_7() -> Bookmark { bookmarks(two_resets)[2] }

fn changed(offset: Size, byte: u8) -> List<u8> {
  var stream = copy two_resets
  stream[offset] = byte
  stream
}

test "it delivers the design from the position on, and gives the same later bookmarks" {
  (position, rest) = each((4, "CCCDE"), (6, "CDE"), (8, "E"), (9, ""))
  (output, ending, last) = resume_each_way(two_resets, at_4(), position)
  expect output == rest and ending == :complete
  expect last.to_bytes() == at_7().to_bytes()
}

test "it can skip from the stream's start" {
  expect resume_each_way(two_resets, Bookmark.start(), 3) == ("BCCCDE", :complete, at_7())
}

test "a position before the bookmark's is refused" {
  expect Decoder.resume(at_4(), each(3, 0, -1, Int.min_value())) fails :before_bookmark
  expect Decoder.resume(Bookmark.start(), -1) fails :before_bookmark
  expect "{BookmarkError.before_bookmark}" == "the position is before the bookmark's"
}

test "too_short comes after the checksum's errors, and before trailing bytes" {
  (stream, position, ending) = each(
    (copy two_resets, 10, Ending.too_short(9)),
    (copy two_resets, Int.max_value(), Ending.too_short(9)),
    (two_resets + [0xff], 10, Ending.too_short(9)),
    (two_resets + [0xff], 9, Ending.trailing(16)),
    (copy two_resets[..15], 10, Ending.ended_early),
    (changed(15, 0), 10, Ending.wrong_checksum(15)),
  )
  expect resume_each_way(stream, at_7(), position) == ("", ending, at_7())
}

test "a decoder whose design was too short keeps failing" {
  // Skipping needs no room for output.
  var decoder = Decoder.resume(at_7(), 10), buffer = [u8(0); 1]
  expect decoder.unpack_some(two_resets[8..] + [0xff], edit buffer[..0]).consumed == 8

  more = two_resets[..each(0, 1, 7)]
  expect decoder.unpack_some(more, edit buffer) fails :too_short(9)
  expect decoder.push(more, edit buffer, _ => {}) fails :too_short(9)
  expect decoder.finish() fails :too_short(9)
  expect not decoder.is_finished()
}

test "an impossible code's offset counts from the whole stream's start" {
  (position, output) = each((4, "C"), (8, ""))
  expect resume_each_way(changed(6, 0x21), at_4(), position)
    == (output, :impossible_code(6), at_4())
}

test "damage before a good bookmark isn't seen" {
  bookmark = bookmarks(two_colors_marked())[1]
  expect (bookmark.position, bookmark.offset) == (4000, 201)

  stream = with_noise(two_colors_marked())
  var decoder = Decoder.resume(bookmark, 5000)
  (output, ending) = push_all(edit decoder, stream[bookmark.offset..], 16, 64)
  expect output.size == 3002 and output == two_colors()[5000..] and ending == :complete
  expect plain.unpack(stream).1 == :wrong_checksum(405)
}

test "a bookmark that's taken after damage shows it in the checksum" {
  stream = changed(0, 0x40)
  (output, ending, _) = resume_each_way(stream, bookmark_after(stream[..5]), 4)
  expect output == "CCCDE" and ending == :wrong_checksum(15)
}

test "so does one from another stream" {
  other = changed(0, 0x40)[..12] + [0x97, 0x49, 0xd4, 0xdb]
  expect plain.unpack(other).1 == :complete

  (output, ending, _) = resume_each_way(other, at_4(), 4)
  expect output == "CCCDE" and ending == :wrong_checksum(15)
}

test "a reset may end on a byte's last bit" {
  bookmark = bookmarks(flush_reset)[1]
  expect resume_each_way(flush_reset, bookmark, 7) == ("B", :complete, bookmark)
}

test "several bookmarks may have one position" {
  marks = bookmarks(idle_resets)
  expect resume_each_way(idle_resets, marks[each(0..3)], 0) == ("A", :complete, marks[3])
}

test "a long zigzag, from within a step" {
  design = long_zigzag()
  stream = pack(design)
  marks = bookmarks(stream)
  expect design[3_000_001..].size == 999_999
  expect design[3_000_001..].starts_with([0x03, 0xd8, 0x03, 0x28])
  expect Decoder.resume(marks[5], 3_000_001) fails :before_bookmark
  for bookmark in marks[..5] {
    for (piece, room) in [(1, 4096), (16, 7), (30_000, 300)] {
      var decoder = Decoder.resume(Bookmark.from_bytes(bookmark.to_bytes()), 3_000_001)
      (output, ending) = push_all(edit decoder, stream[bookmark.offset..], piece, room)
      expect output == design[3_000_001..] and ending == :complete
      expect decoder.bookmark() == marks[5]
    }
  }
}

test "no forged bookmark crashes or hangs a decoder" (
  journey: Journey,
  checksum: u32,
  bit_count: u8,
  bits: u8,
  skip: u16,
  piece: Cut,
) {
  most = (u64(1) << 62) - 1
  count = bit_count % 8
  stored = forged(each(0, most), each(0, most), checksum, count, bits % (u8(1) << count))
  bookmark = Bookmark.from_bytes(stored)
  var decoder = Decoder.resume(bookmark, each(bookmark.position + skip, Int.max_value()))
  _ = push_all(edit decoder, journey.stream(), piece, 64)
  expect decoder.bookmark().offset >= bookmark.offset
  _ = decoder.bookmark().to_bytes()
}
