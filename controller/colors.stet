import stitchpack { Bookmark, BookmarkError, Damaged, Decoder }
import stitchpack/stitch { Step, step_size }
import ./flash { Flash }
import ./gathering { first_offset, gather }
import ./machine { Stopped, sew }

// Sews a marked stream from `flash.steps_sewn` to its end, and keeps the color's bookmark.
// Unlike `take_up`, it has no overlap, so that a color can be sewn again from its very start.
pub fn sew_colors(edit decoder: Decoder, stream: [u8], edit flash: Flash)
    fails BookmarkError | Damaged | Stopped {
  claim if fails Damaged(_) { flash.slots == Flash {}.slots }

  position = flash.steps_sewn * step_size
  if not (flash.color() is some(color) and color.position <= position) {
    flash.start_color(Bookmark.start())
  }

  // It looks at every step from the bookmark on, since the decoder's own skipping could pass a
  // change of color. The ratio adds bookmarks too, and those may fall within a step.
  var bookmark = flash.bookmark_for(position), at = bookmark.position.round_up(step_size)
  decoder = Decoder.resume(bookmark, at)
  var offset = first_offset(stream, bookmark), step = [u8(0); step_size], filled = 0
  flash.forget_on_damage((edit kept) => {
    loop {
      // Ask between a step's two bytes. Before them, the decoder may not have reached the step's
      // bookmark, and after them it may have reached the next one.
      filled += gather(edit decoder, stream, edit offset, edit step[filled..filled + 1]) else break
      if filled == 1 { bookmark = decoder.bookmark() }
      if filled < step_size { continue }

      if step == Step.next_color.to_bytes() and bookmark.position == at {
        kept.start_color(bookmark)
      } else {
        kept.store(bookmark)
      }

      if at >= position {
        sew(step)
        kept.steps_sewn += 1
      }

      at += step_size
      filled = 0
    }

    decoder.finish()
    if at < position { fail Damaged.too_short(at + filled) }
  })
}
