// A whole stream each way, for memory.sh to weigh. The state is a local variable, so the stack has
// everything: the state, its padding, any copy of it, and all the frames.

import stitchpack { Damaged, Decoder, Encoder }
import /controller/machine { Stopped, sew }

const piece_size = 16

export fn pack(design: [u8], marked_colors: Bool, edit buffer: [u8]) fails Stopped {
  var encoder = Encoder(marked_colors)
  for piece in design.chunks(piece_size) { encoder.push(piece, edit buffer, sew) }

  encoder.finish(edit buffer, sew)
}

export fn unpack(stream: [u8], edit buffer: [u8]) fails Damaged | Stopped {
  var decoder = Decoder()
  for piece in stream.chunks(piece_size) { decoder.push(piece, edit buffer, sew) }

  decoder.finish()
}
