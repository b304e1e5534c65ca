// Each way to stream through an encoder, for memory.sh to weigh.

import stitchpack { Encoder, Progress }
import /controller/machine { Stopped, sew }

export fn start(marked_colors: Bool) -> Encoder { Encoder(marked_colors) }

export fn pack_some(edit encoder: Encoder, input: [u8], edit output: [u8]) -> Progress {
  encoder.pack_some(input, edit output)
}

export fn finish_some(edit encoder: Encoder, edit output: [u8]) -> Size {
  encoder.finish_some(edit output)
}

export fn push(edit encoder: Encoder, piece: [u8], edit buffer: [u8]) fails Stopped {
  encoder.push(piece, edit buffer, sew)
}

export fn finish(edit encoder: Encoder, edit buffer: [u8]) fails Stopped {
  encoder.finish(edit buffer, sew)
}

export fn is_finished(encoder: Encoder) -> Bool { encoder.is_finished() }
