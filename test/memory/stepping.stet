// Like resuming.stet, but by `unpack_some`. It's a library of its own because a call with only one
// caller is inlined, which can take more stack.

import stitchpack { Bookmark, BookmarkError, Damaged, Decoder }
import ./line { Jammed, send }

export fn resume(stored: [u8], position: Int, stream: [u8], edit buffer: [u8])
    fails BookmarkError | Damaged | Jammed {
  var decoder = Decoder.resume(Bookmark.from_bytes(stored), position), at: Size = 0
  loop {
    progress = decoder.unpack_some(stream[at..], edit buffer)
    if progress.consumed + progress.written == 0 { break }
    at += progress.consumed
    send(buffer[..progress.written])
    send(decoder.bookmark().to_bytes())
  }

  decoder.finish()
}
