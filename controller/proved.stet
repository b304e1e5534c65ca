// A rule of NOTES.md, proved of the real controller. Nothing runs this function.

import stitchpack { BookmarkError, Damaged, Decoder }
import ./colors { sew_colors }
import ./flash { Flash }
import ./machine { Machine, Stopped }

// Any call to the host counts as using the heap, so this stands in for it.
type Dummy { has_power: Bool }

Dummy is Machine {
  fn sews(self, _bytes: [u8]) -> Bool { @has_power }
}

pub fn keep_colors_without_the_heap(stream: [u8], edit flash: Flash, has_power: Bool)
    fails BookmarkError | Damaged | Stopped {
  claim never allocates

  var decoder = Decoder()
  with Machine = Dummy { has_power } { sew_colors(edit decoder, stream, edit flash) }
}
