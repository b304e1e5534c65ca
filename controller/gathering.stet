// What `take_up` and `sew_colors` share to gather a step, since a decoder may stop within one.
//
// Each keeps its own loop and variables. Sharing those as well, in a record or behind a closure,
// takes up to 80 bytes more of the stack.

import stitchpack { Bookmark, Damaged, Decoder }

// A real controller would ask for the stream from the bookmark's offset on, and read it as it came.
// A copy that was cut short may have nothing there, and then the decoder's `finish` fails.
internal inline fn first_offset(stream: [u8], bookmark: Bookmark) -> Int {
  min(bookmark.offset, stream.size)
}

// Unpacks into the part of a step that's missing, and moves `offset` on. Returns how many bytes it
// wrote, which may be 0, or none once the stream has no more to give.
internal inline fn gather(
  edit decoder: Decoder,
  stream: [u8],
  edit offset: Int,
  edit missing: [u8],
) -> Size? fails Damaged {
  progress = decoder.unpack_some(stream[offset..], edit missing)
  if progress.consumed == 0 and progress.written == 0 { return none }
  offset += progress.consumed
  progress.written
}
