import stitchpack { BookmarkError, Damaged, Decoder }
import ../checking_first { check_and_take_up, check_or_forget }
import ../flash { Flash }
import ../machine { Stopped }
import ../taking_up { take_up }

export fn on_download(stream: [u8], edit buffer: [u8], edit flash: Flash) fails Damaged {
  var decoder = Decoder()
  check_or_forget(edit decoder, stream, edit buffer, edit flash)
}

export fn on_start(stream: [u8], edit buffer: [u8], edit flash: Flash)
    fails BookmarkError | Damaged | Stopped {
  var decoder = Decoder()
  check_and_take_up(edit decoder, stream, edit buffer, edit flash)
}

export fn on_unchecked_start(stream: [u8], edit flash: Flash)
    fails BookmarkError | Damaged | Stopped {
  var decoder = Decoder()
  take_up(edit decoder, stream, edit flash)
}
