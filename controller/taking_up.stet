import stitchpack { BookmarkError, Damaged, Decoder }
import stitchpack/stitch { step_size }
import ./flash { Flash }
import ./gathering { first_offset, gather }
import ./machine { Stopped, sew }

// After a thread break or a power cut, it sews this many steps again, so as to leave no gap.
pub const overlap_steps = 10

// Sews to the design's end, from `overlap_steps` before where it stopped.
pub fn take_up(edit decoder: Decoder, stream: [u8], edit flash: Flash)
    fails BookmarkError | Damaged | Stopped {
  claim if fails Damaged(_) { flash.slots == Flash {}.slots }

  flash.steps_sewn = max(flash.steps_sewn - overlap_steps, 0)
  position = flash.steps_sewn * step_size
  bookmark = flash.bookmark_for(position)
  decoder = Decoder.resume(bookmark, position)
  var offset = first_offset(stream, bookmark), step = [u8(0); step_size], filled = 0
  flash.forget_on_damage((edit kept) => {
    loop {
      filled += gather(edit decoder, stream, edit offset, edit step[filled..]) else break
      kept.store(decoder.bookmark())
      if filled == step_size {
        sew(step)
        kept.steps_sewn += 1
        filled = 0
      }
    }

    decoder.finish()
  })
}
