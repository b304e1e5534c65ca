import hint
import stitchpack { Damaged, Decoder }
import ./machine { Stopped, sew }

// Fails unless the whole stream is sound.
export fn check(stream: [u8], edit buffer: [u8]) fails Damaged {
  hint.no_inline()
  var decoder = Decoder()
  decoder.push(stream, edit buffer, _ => {})
  decoder.finish()
}

export fn check_and_sew(stream: [u8], edit buffer: [u8]) fails Damaged | Stopped {
  check(stream, edit buffer)
  sew_all(stream, edit buffer)
}

fn sew_all(stream: [u8], edit buffer: [u8]) {
  hint.no_inline()
  var decoder = Decoder()
  decoder.push(stream, edit buffer, sew)
  decoder.finish()
}
