import stitchpack { BookmarkError, Damaged, Decoder }
import stitchpack/stitch { step_size }
import ./flash { Flash }
import ./machine { Stopped, sew }

// After a thread break or a power cut, it sews this many steps again, so as to leave no gap.
pub const overlap_steps = 10

// Sews to the design's end, from `overlap_steps` before where it stopped.
pub fn take_up(edit decoder: Decoder, stream: [u8], edit flash: Flash)
    fails BookmarkError | Damaged | Stopped {
  claim if fails Damaged(_) { flash.slots == Flash {}.slots }

  flash.steps_sewn = max(flash.steps_sewn - overlap_steps, 0)
  position = flash.steps_sewn * step_size
  bookmark = flash.bookmark_for(position)
  decoder = Decoder.resume(bookmark, position)

  // A real controller would ask for the stream from `bookmark.offset` on, and read it as it came.
  // A copy that was cut short may have nothing there, and then `finish` fails.
  var offset = min(bookmark.offset, stream.size), step = [u8(0); step_size], filled = 0
  {
    loop {
      progress = decoder.unpack_some(stream[offset..], edit step[filled..])
      if progress.consumed == 0 and progress.written == 0 { break }
      offset += progress.consumed
      filled += progress.written
      flash.store(decoder.bookmark())
      if filled == step_size {
        sew(step)
        flash.steps_sewn += 1
        filled = 0
      }
    }

    decoder.finish()
  } catch Damaged(damage) {
    flash.forget()
    fail damage
  }
}
