// Each way to stream through a decoder, for memory.sh to weigh.

import stitchpack { Bookmark, BookmarkError, Damaged, Decoder, Progress }
import /controller/machine { Stopped, sew }

export fn start() -> Decoder { Decoder() }

export fn unpack_some(edit decoder: Decoder, input: [u8], edit output: [u8]) -> Progress
    fails Damaged {
  decoder.unpack_some(input, edit output)
}

export fn push(edit decoder: Decoder, piece: [u8], edit buffer: [u8]) fails Damaged | Stopped {
  decoder.push(piece, edit buffer, sew)
}

export fn finish(decoder: Decoder) fails Damaged { decoder.finish() }

export fn store_bookmark(decoder: Decoder) fails Stopped { sew(decoder.bookmark().to_bytes()) }

export fn read_bookmark(stored: [u8]) -> Bookmark fails BookmarkError {
  Bookmark.from_bytes(stored)
}

export fn start_at(bookmark: Bookmark, position: Int) -> Decoder fails BookmarkError {
  Decoder.resume(bookmark, position)
}

export fn is_finished(decoder: Decoder) -> Bool { decoder.is_finished() }
