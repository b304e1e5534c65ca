// A whole stream each way, for memory.sh to weigh. As in README.md, the state is a local variable,
// so the stack has everything: the state, its padding, any copy of it, and all the frames.

import stitchpack { Damaged, Decoder, Encoder }
import ./line { Jammed, send }

const piece_size = 16

export fn pack(design: [u8], marked_colors: Bool, edit buffer: [u8]) fails Jammed {
  var encoder = Encoder(marked_colors)
  for piece in design.chunks(piece_size) { encoder.push(piece, edit buffer, send) }

  encoder.finish(edit buffer, send)
}

export fn unpack(stream: [u8], edit buffer: [u8]) fails Damaged | Jammed {
  var decoder = Decoder()
  for piece in stream.chunks(piece_size) { decoder.push(piece, edit buffer, send) }

  decoder.finish()
}
