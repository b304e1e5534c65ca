import stitchpack { Damaged, Decoder }
import ./machine { Stopped, sew }

// Fails unless the whole stream is sound. Being `inline` saves `check_and_sew` a frame.
pub inline fn check(edit decoder: Decoder, stream: [u8], edit buffer: [u8]) fails Damaged {
  decoder = Decoder()
  decoder.push(stream, edit buffer, _ => {})
  decoder.finish()
}

pub fn check_and_sew(edit decoder: Decoder, stream: [u8], edit buffer: [u8])
    fails Damaged | Stopped {
  check(edit decoder, stream, edit buffer)

  decoder = Decoder()
  decoder.push(stream, edit buffer, sew)
  decoder.finish()
}
