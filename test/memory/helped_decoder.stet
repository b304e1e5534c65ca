import stitchpack { Damaged, Decoder }
import ./line { Jammed, send }

fn feed(edit decoder: Decoder, bytes: [u8], edit buffer: [u8]) {
  for piece in bytes.chunks(16) { decoder.push(piece, edit buffer, send) }
}

export fn run(a: [u8], b: [u8], edit buffer: [u8]) fails Jammed | Damaged {
  var decoder = Decoder()
  feed(edit decoder, a, edit buffer)
  feed(edit decoder, b, edit buffer)
  decoder.finish()
}
