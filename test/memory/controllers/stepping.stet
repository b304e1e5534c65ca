// Like resuming.stet, but by `unpack_some`. It's a library of its own because a call with only one
// caller is inlined, which can take more stack.

import stitchpack { Bookmark, BookmarkError, Damaged, Decoder }
import /controller/machine { Stopped, sew }

export fn resume(stored: [u8], position: Int, stream: [u8], edit buffer: [u8])
    fails BookmarkError | Damaged | Stopped {
  var decoder = Decoder.resume(Bookmark.from_bytes(stored), position), at: Size = 0
  loop {
    progress = decoder.unpack_some(stream[at..], edit buffer)
    if progress.consumed + progress.written == 0 { break }
    at += progress.consumed
    sew(buffer[..progress.written])
    sew(decoder.bookmark().to_bytes())
  }

  decoder.finish()
}
