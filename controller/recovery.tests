// Any series of noisy transfers and power cuts, through each documented way to unpack.

import stitchpack { Damaged, Decoder, bookmarks, pack }
import stitchpack/stitch { step_size }
import ../harming { Harm }
import ../samples { Colorful, colorful_bytes }
import ./bench { Bench }
import ./checking_first { check_and_take_up, check_or_forget }
import ./colors { sew_colors }
import ./flash { Flash }
import ./machine { Machine, Stopped }
import ./taking_up { overlap_steps, take_up }

type Way = only_check | take_up | check_and_take_up | sew_colors
type Sewing = Way where it is not :only_check
data Attempt { way: Way, harm: Harm, step: u16, power: u16? }
type History = List<Attempt> where it.size <= 5

// Sews from this step, and returns what was sewn.
fn Way.run(self, stream: [u8], step: Int, power: u16?, edit flash: Flash) -> List<u8> {
  var decoder = Decoder(), buffer = [u8(0); 64], bench = Bench {}
  if power is some(bytes) { bench.power = bytes }

  // `take_up` goes back by its overlap before it sews, and `sew_colors` has none.
  flash.steps_sewn = if self is :sew_colors { step } else { step + overlap_steps }
  with Machine = edit bench {
    match self {
      :only_check => check_or_forget(edit decoder, stream, edit buffer, edit flash)
      :check_and_take_up => check_and_take_up(edit decoder, stream, edit buffer, edit flash)
      :take_up => take_up(edit decoder, stream, edit flash)
      :sew_colors => sew_colors(edit decoder, stream, edit flash)
    }
  }

  bench.sewn
}

test "once damage has been reported, a clean copy sews the right stitches from any position" (
  patches: Colorful,
  history: History,
  way: Sewing,
  anywhere: u16,
) {
  design = colorful_bytes(patches)
  (stream, steps) = (pack(design, marked_colors: true), design.size / step_size)
  var flash = Flash {}
  for attempt in history {
    received = attempt.harm.done_to(stream)
    _ = attempt.way.run(received, attempt.step % (steps + 1), attempt.power, edit flash) catch e {
      if e is not Damaged(_) { continue }

      for step in [0, anywhere % (steps + 1), steps] {
        var later = copy flash
        expect way.run(stream, step, none, edit later)
          == design[step * step_size..steps * step_size]
      }
    }
  }
}

test "a power cut or a failed send forgets nothing" (patches: Colorful, way: Sewing, power: u16) {
  stream = pack(colorful_bytes(patches), marked_colors: true)
  var flash = Flash {}
  _ = way.run(stream, 0, power, edit flash) catch Stopped(_) {
    position = flash.steps_sewn * step_size
    nearest = bookmarks(stream).last_where(bookmark => bookmark.position <= position)
    expect flash.bookmark_for(position) == nearest
  }
}
