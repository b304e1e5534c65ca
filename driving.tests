// Ways for tests to take a stream through a decoder. They report as the plain version does.

import ./bookmark { Bookmark }
import ./decoder { Damaged, Decoder }
import ./plain { Ending }

// Returns all that `push` delivers, and how the stream ended.
pub fn push_all(
  edit decoder: Decoder,
  stream: [u8],
  piece_size: Size,
  room: Size,
) -> (List<u8>, Ending) {
  var buffer = List.filled(room, u8(0)), output = List<u8>()
  {
    for piece in stream.chunks(piece_size) {
      decoder.push(piece, edit buffer, bytes => output.extend(bytes))
    }

    decoder.finish()
  } catch damage {
    return (output, ending_for(damage))
  }

  (output, :complete)
}

// The same by `unpack_some`, which has to leave the rest of its output alone.
pub fn pull_all(
  edit decoder: Decoder,
  stream: [u8],
  piece_size: Size,
  room: Size,
) -> (List<u8>, Ending) {
  var buffer = List.filled(room, u8(0xaa)), output = List<u8>(), at = 0
  {
    loop {
      progress = decoder.unpack_some(stream[at..].first_items(piece_size), edit buffer)
      if progress.consumed + progress.written == 0 { break }
      at += progress.consumed
      output.extend(buffer[..progress.written])
      buffer[..progress.written].fill(0xaa)
      expect buffer.all(byte => byte == 0xaa)
    }

    decoder.finish()
  } catch Damaged(damage) {
    return (output, ending_for(damage))
  }

  (output, :complete)
}

fn ending_for(damage: Damaged) -> Ending {
  match damage {
    :ended_early => :ended_early
    :impossible_code(offset) => :impossible_code(offset)
    :trailing_bytes(offset) => :trailing(offset)
    :wrong_checksum(offset) => :wrong_checksum(offset)
    :too_short(size) => :too_short(size)
  }
}

// Returns the bookmark that a decoder gives after these bytes, whether or not they're sound.
pub fn bookmark_after(stream: [u8], piece_size: Size = 64, room: Size = 64) -> Bookmark {
  var decoder = Decoder()
  _ = push_all(edit decoder, stream, piece_size, room)
  decoder.bookmark()
}
