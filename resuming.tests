// Taking up a design part way.

import ./driving { bookmark_after, pull_all, push_all }
import ./plain { Ending }
import ./samples { Cut, Journey }
import ./stitchpack { Bookmark, Decoder }

test "resuming gives what unpacking from the start does, whatever the stream" (
  journey: Journey,
  which: u16,
  skip: u16,
  piece: Cut,
  room: Cut,
) {
  stream = journey.stream()
  marks = plain.bookmarks(stream)
  offset = marks[Int(which) % marks.size].1
  bookmark = Bookmark.from_bytes(bookmark_after(stream[..offset]).to_bytes())
  size = plain.unpack(stream).0.size
  anywhere = bookmark.position + Int(skip) % (size - bookmark.position + 1)
  for position in [bookmark.position, anywhere, size, size + 1] {
    expected = plain.resume(stream, position)
    var pushed = Decoder.resume(bookmark, position), pulled = Decoder.resume(bookmark, position)
    expect push_all(edit pushed, stream[offset..], piece, room) == expected
    expect pull_all(edit pulled, stream[offset..], piece, room) == expected
    expect pushed.bookmark() == bookmark_after(stream) and pulled.bookmark() == pushed.bookmark()
  }
}
