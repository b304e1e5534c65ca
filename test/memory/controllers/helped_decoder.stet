import stitchpack { Damaged, Decoder }
import /controller/machine { Stopped, sew }

fn feed(edit decoder: Decoder, bytes: [u8], edit buffer: [u8]) {
  for piece in bytes.chunks(16) { decoder.push(piece, edit buffer, sew) }
}

export fn run(a: [u8], b: [u8], edit buffer: [u8]) fails Stopped | Damaged {
  var decoder = Decoder()
  feed(edit decoder, a, edit buffer)
  feed(edit decoder, b, edit buffer)
  decoder.finish()
}
