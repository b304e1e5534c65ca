import stitchpack { BookmarkError, Damaged, Decoder }
import ../colors { sew_colors }
import ../flash { Flash }
import ../machine { Stopped }

export fn on_start(stream: [u8], edit flash: Flash) fails BookmarkError | Damaged | Stopped {
  var decoder = Decoder()
  sew_colors(edit decoder, stream, edit flash)
}
