import stitchpack { Damaged, Decoder }
import ../checking { check, check_and_sew }
import ../machine { Stopped }

export fn on_download(stream: [u8], edit buffer: [u8]) fails Damaged {
  var decoder = Decoder()
  check(edit decoder, stream, edit buffer)
}

export fn on_start(stream: [u8], edit buffer: [u8]) fails Damaged | Stopped {
  var decoder = Decoder()
  check_and_sew(edit decoder, stream, edit buffer)
}
