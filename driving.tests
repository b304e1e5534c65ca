// Ways for tests to take a design through an encoder, or a stream through a decoder, in pieces.
//
// Each coder can be pushed, when it hands its output to a closure, or pulled by its `_some` calls,
// when it fills the caller's buffer. `room` is the size of that buffer.

import ./bookmark { Bookmark }
import ./damaged { Damaged }
import ./decoder { Decoder }
import ./encoder { Encoder }
import ./plain { Ending }
import ./stitchpack { bookmarks }

// What a test's closure fails with.
pub data Jammed {}

// Returns all that `push` and `finish` send. They have to send something each time.
pub fn pack_by_push(
  design: [u8],
  piece_size: Size,
  room: Size,
  marked_colors: Bool = false,
) -> List<u8> {
  var encoder = Encoder(marked_colors), buffer = List.filled(room, u8(0)), sent = List<List<u8>>()
  for piece in design.chunks(piece_size) {
    encoder.push(piece, edit buffer, part => sent.push(copy part))
  }

  encoder.finish(edit buffer, part => sent.push(copy part))
  expect sent.all(part => part.size > 0)
  sent.flatten()
}

// Takes the sizes of the pieces from `cuts`, over and over. An empty piece is harmless at any
// stage, so it gives one after each of those, and after each call that finishes.
pub fn pack_by_pull(
  design: [u8],
  cuts: [Int],
  room: Size,
  marked_colors: Bool = false,
) -> List<u8> {
  var encoder = Encoder(marked_colors), buffer = List.filled(room, u8(0)), stream = List<u8>()
  var at = 0, calls = 0
  while at < design.size {
    size = if calls % 2 == 0 { cuts[calls / 2 % cuts.size] } else { 0 }
    progress = encoder.pack_some(design[at..].first_items(size), edit buffer)
    stream.extend(buffer[..progress.written])
    at += progress.consumed
    calls += 1
  }

  while not encoder.is_finished() {
    written = encoder.finish_some(edit buffer)
    stream.extend(buffer[..written])
    progress = encoder.pack_some([], edit buffer)
    stream.extend(buffer[..progress.written])
  }

  stream
}

// Returns what the plain version does: all that a new decoder delivers, and how the stream ended.
pub fn unpack_by_push(stream: [u8], piece_size: Size, room: Size) -> (List<u8>, Ending) {
  var decoder = Decoder()
  push_all(edit decoder, stream, piece_size, room)
}

// The same for a decoder of the test's own, which it may have resumed, or may ask afterward.
pub fn push_all(
  edit decoder: Decoder,
  stream: [u8],
  piece_size: Size,
  room: Size,
) -> (List<u8>, Ending) {
  var buffer = List.filled(room, u8(0)), output = List<u8>()
  {
    for piece in stream.chunks(piece_size) {
      decoder.push(piece, edit buffer, bytes => output.extend(bytes))
    }

    decoder.finish()
  } catch damage {
    return (output, ending_for(damage))
  }

  (output, :complete)
}

// The same by `unpack_some`, which has to leave the rest of its output alone.
pub fn pull_all(
  edit decoder: Decoder,
  stream: [u8],
  piece_size: Size,
  room: Size,
) -> (List<u8>, Ending) {
  var buffer = List.filled(room, u8(0xaa)), output = List<u8>(), at = 0
  {
    loop {
      progress = decoder.unpack_some(stream[at..].first_items(piece_size), edit buffer)
      if progress.consumed + progress.written == 0 { break }
      at += progress.consumed
      output.extend(buffer[..progress.written])
      buffer[..progress.written].fill(0xaa)
      expect buffer.all(byte => byte == 0xaa)
    }

    decoder.finish()
  } catch Damaged(damage) {
    return (output, ending_for(damage))
  }

  (output, :complete)
}

fn ending_for(damage: Damaged) -> Ending {
  match damage {
    :ended_early => :ended_early
    :impossible_code(offset) => :impossible_code(offset)
    :trailing_bytes(offset) => :trailing(offset)
    :wrong_checksum(offset) => :wrong_checksum(offset)
    :too_short(size) => :too_short(size)
  }
}

// Returns the bookmark that a decoder gives after these bytes, whether or not they're sound.
pub fn bookmark_after(stream: [u8], piece_size: Size = 64, room: Size = 64) -> Bookmark {
  var decoder = Decoder()
  _ = push_all(edit decoder, stream, piece_size, room)
  decoder.bookmark()
}

// Returns the position and the offset of each of the stream's bookmarks.
pub fn listed(stream: [u8]) -> List<(Int, Int)> {
  bookmarks(stream).map(bookmark => (bookmark.position, bookmark.offset))
}
