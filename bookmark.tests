import crc
import ./decoder { Damaged, Decoder }
import ./plain
import ./samples { Cut, Journey, two_resets }

fn Bookmark.numbers(self) -> (Int, Int) { (@position, @offset) }

// Returns the bookmark that a decoder gives after these bytes, whether or not they're sound.
fn bookmark_after(stream: [u8], piece_size: Size = 64, room: Size = 64) -> Bookmark {
  var decoder = Decoder(), buffer = List.filled(room, u8(0))
  for piece in stream.chunks(piece_size) {
    decoder.push(piece, edit buffer, _ => {}) catch _ { break }
  }

  decoder.bookmark()
}

test "a decoder gives the bookmark of the last reset that it has consumed" {
  size = each(0..=16)
  bookmark = bookmark_after(two_resets[..size], each(1..=16), each(1, 2, 64))
  expect bookmark.numbers() == if size < 5 { (0, 0) } else if size < 8 { (4, 5) } else { (7, 8) }
  expect bookmark == bookmark_after(two_resets[..bookmark.offset])
  expect (bookmark == Bookmark.start()) == (size < 5)
}

test "it does so between any two calls, whatever the stream" (
  journey: Journey,
  piece: Cut,
  room: Cut,
) {
  stream = journey.stream()
  expected = plain.bookmarks(stream)
  var decoder = Decoder(), buffer = List.filled(room, u8(0)), at = 0
  loop {
    progress = decoder.unpack_some(stream[at..].first_items(piece), edit buffer) catch _ { break }
    if progress.consumed + progress.written == 0 { break }
    at += progress.consumed
    bookmark = decoder.bookmark()
    expect bookmark.numbers() == expected[expected.partition_point(mark => mark.1 <= at) - 1]
  }

  last = decoder.bookmark()
  expect last.numbers() == expected.last()
  expect last.checksum == crc.crc32(0, stream[..last.offset])
}

data Jammed {}

test "it still does after a failed send, which may have lost bytes from before the bookmark" {
  var decoder = Decoder(), buffer = [u8(0); 5]
  expect decoder.push(two_resets, edit buffer, _ => fail Jammed {}) fails Jammed {}
  expect decoder.bookmark() == bookmark_after(two_resets[..5])
}
