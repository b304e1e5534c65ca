import stitchpack { Encoder }
import stitchpack/stitch { Step }
import /controller/machine { Stopped, sew }

fn put(edit encoder: Encoder, bytes: [u8], edit buffer: [u8]) {
  encoder.push(bytes, edit buffer, sew)
}

fn put_color(edit encoder: Encoder, color: [u8], edit buffer: [u8]) {
  put(edit encoder, Step.trim.to_bytes(), edit buffer)
  put(edit encoder, Step.next_color.to_bytes(), edit buffer)
  for piece in color.chunks(16) { put(edit encoder, piece, edit buffer) }
}

export fn run(a: [u8], b: [u8], edit buffer: [u8]) fails Stopped {
  var encoder = Encoder(marked_colors: true)
  put_color(edit encoder, a, edit buffer)
  put_color(edit encoder, b, edit buffer)
  encoder.finish(edit buffer, sew)
}
