// What the two demos share: the size that they're asked for, and streaming a design each way.

import stitchpack { Decoder, Encoder }

pub type Megabytes = u32 where it > 0

pub fn bytes_in(megabytes: Megabytes) -> Int { Int(megabytes) * 1_000_000 }

// The data arrives in pieces, as it would over a serial line. The output buffer has this size too.
const piece_size = 256

// These two replace what's in their list, so that one list's memory can serve many designs.
pub fn pack_pieces(design: [u8], edit stream: List<u8>) {
  var encoder = Encoder(), buffer = [u8(0); piece_size]
  stream.clear()
  for piece in design.chunks(piece_size) {
    encoder.push(piece, edit buffer, bytes => stream.extend(bytes))
  }

  encoder.finish(edit buffer, bytes => stream.extend(bytes))
}

pub fn unpack_pieces(stream: [u8], edit design: List<u8>) {
  var decoder = Decoder(), buffer = [u8(0); piece_size]
  design.clear()
  for piece in stream.chunks(piece_size) {
    decoder.push(piece, edit buffer, bytes => design.extend(bytes))
  }

  decoder.finish()  // Without this, a stream that was cut short would go unnoticed.
}
