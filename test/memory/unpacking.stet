// Each way to stream through a decoder, for memory.sh to weigh.

import stitchpack { Damaged, Decoder, Progress }

export fn start() -> Decoder { Decoder() }

export fn unpack_some(edit decoder: Decoder, input: [u8], edit output: [u8]) -> Progress
    fails Damaged {
  decoder.unpack_some(input, edit output)
}

export fn push(edit decoder: Decoder, piece: [u8], edit buffer: [u8]) fails Damaged {
  decoder.push(piece, edit buffer, _ => {})
}

export fn finish(decoder: Decoder) fails Damaged { decoder.finish() }
