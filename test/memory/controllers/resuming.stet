// A whole controller that resumes from a stored bookmark and stores later ones, for memory.sh to
// weigh. The bookmarks that it reads and writes are on its stack, so they're weighed too.

import stitchpack { Bookmark, BookmarkError, Damaged, Decoder }
import /controller/machine { Stopped, sew }

const piece_size = 16

export fn resume(stored: [u8], position: Int, stream: [u8], edit buffer: [u8])
    fails BookmarkError | Damaged | Stopped {
  var decoder = Decoder.resume(Bookmark.from_bytes(stored), position)
  for piece in stream.chunks(piece_size) {
    decoder.push(piece, edit buffer, sew)
    sew(decoder.bookmark().to_bytes())
  }

  decoder.finish()
}
