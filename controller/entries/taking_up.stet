import stitchpack { BookmarkError, Damaged, Decoder }
import ../flash { Flash }
import ../machine { Stopped }
import ../taking_up { take_up }

export fn on_start(stream: [u8], edit flash: Flash) fails BookmarkError | Damaged | Stopped {
  var decoder = Decoder()
  take_up(edit decoder, stream, edit flash)
}
