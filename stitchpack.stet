// Packs and unpacks an embroidery machine's needle moves in four kilobytes of working memory.
// That's a coder's state and the stack of its own calls. The caller's frames come on top, and
// docs/memory.md says how much room is left for them.
//
// An Encoder and a Decoder take a stream in pieces, and never use the heap. `pack`, `unpack` and
// `bookmarks` are for a computer with a heap. format.stet describes the packed stream.

pub module

// This covers every module below, so each index, shift and sum has to be proved safe.
must only panic explicitly

import system
import ./bookmark
import ./damaged
import ./decoder
import ./encoder
import ./format
import ./model/bookmarks { one_more_byte }
import ./model/packing { color_changes, growth_is_limited, packs_to }
import ./model/resuming { Start, marks_of, more_undoes_nothing, starts_at_the_start }
import ./model/unpacking { ending, unpacked }

pub type Encoder = encoder.Encoder
pub type Decoder = decoder.Decoder
pub type Bookmark = bookmark.Bookmark
pub type BookmarkError = bookmark.BookmarkError
pub type Damaged = damaged.Damaged
pub type Progress = format.Progress

// How many bytes a stored bookmark takes.
pub const bookmark_size = bookmark.bookmark_size

pub data TooLarge { max_size: Size }

TooLarge is Shown {
  fn text(self) -> Text {
    "the stream unpacks to more than max_size, which is {@max_size} bytes"
  }
}

const buffer_size = 4096

// With `marked_colors`, the stream has a bookmark at each change of color.
pub fn pack(design: [u8], marked_colors: Bool = false) -> List<u8> {
  claim terminates
  claim packs_to(design, marked_colors, result)

  // So a caller can set room aside for the stream, even if the design is noise.
  spec marks = if marked_colors { color_changes(design) } else { 0 }

  claim result.size <= design.size * 5 / 4 + design.size / 600 + 8 + marks
  claim result.size <= design.size * 27 / 16 + 6

  var packer = Encoder(marked_colors), buffer = [u8(0); buffer_size], stream = List<u8>()
  packer.push(design, edit buffer, bytes => stream.extend(bytes))
  packer.finish(edit buffer, bytes => stream.extend(bytes))
  prove stream == packer.delivered
  proof growth_is_limited(design, marked_colors, stream)
  stream
}

// A stream can unpack to over 200 times its size, so pass `max_size` if you don't trust it.
pub fn unpack(stream: [u8], max_size: Size = system.default_decode_limit) -> List<u8>
    fails Damaged | TooLarge {
  claim terminates
  claim if succeeds { result.size <= max_size }

  // It returns just what the stream unpacks to, and fails only if that's damaged or too large.
  claim succeeds == (ending(stream) is :complete and unpacked(stream).size <= max_size)
  claim if succeeds { result == unpacked(stream) }
  claim if fails Damaged(damage) { damaged.is_damage_in(stream, damage) }
  claim if fails TooLarge(_) { unpacked(stream).size > max_size }

  var unpacker = Decoder(), buffer = [u8(0); buffer_size], design = List<u8>()
  proof starts_at_the_start(stream)
  unpacker.push(stream, edit buffer, bytes => {
    if bytes.size > max_size - design.size { fail TooLarge { max_size } }
    design.extend(bytes)
  })

  prove design == unpacker.delivered
  unpacker.finish()
  design
}

// Returns all of a whole stream's bookmarks, in order. It doesn't hold the design.
pub fn bookmarks(stream: [u8]) -> List<Bookmark> fails Damaged {
  claim terminates
  claim succeeds == (ending(stream) is :complete)
  claim if succeeds { result.map(item => item.mark()) == marks_of(stream) }
  claim if fails damage { damaged.is_damage_in(stream, damage) }

  var unpacker = Decoder()
  var buffer = [u8(0); buffer_size]
  var found: List<Bookmark> = [Bookmark.start()]

  proof starts_at_the_start(stream)

  // A decoder keeps only its last bookmark, but no two resets end in the same byte.
  for at in 0..stream.size {
    invariant unpacker.start == Start {} and unpacker.received == stream[..at]
    invariant found.map(item => item.mark()) == marks_of(stream[..at])

    prove stream[..at] + [stream[at]] == stream[..at + 1]
      and stream[..at + 1] + stream[at + 1..] == stream
    proof more_undoes_nothing(Start {}, stream[..at + 1], stream[at + 1..])
    proof one_more_byte(stream[..at], stream[at])
    unpacker.push(stream[at..at + 1], edit buffer, _ => {})
    last = unpacker.bookmark()
    if last.offset > at { found.push(last) }
  }

  unpacker.finish()
  found
}
