// README.md's way to check a stored stream before sewing it, for memory.sh to weigh. Its two
// decoders mustn't take room at once.

import stitchpack { Damaged, Decoder }
import ./line { Jammed, send }

export fn check_and_sew(stream: [u8], edit buffer: [u8]) fails Damaged | Jammed {
  check(stream, edit buffer)

  var decoder = Decoder()
  decoder.push(stream, edit buffer, bytes => send(bytes))
  decoder.finish()
}

fn check(stream: [u8], edit buffer: [u8]) {
  var decoder = Decoder()
  decoder.push(stream, edit buffer, _ => {})
  decoder.finish()
}
