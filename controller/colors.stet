import stitchpack { Bookmark, BookmarkError, Damaged, Decoder }
import stitchpack/stitch { Step, step_size }
import ./flash { Flash }
import ./machine { Stopped, sew }

// Sews a marked stream from `flash.steps_sewn` to its end, and keeps the color's bookmark.
// Unlike `take_up`, it has no overlap, so that a color can be sewn again from its very start.
pub fn sew_colors(edit decoder: Decoder, stream: [u8], edit flash: Flash)
    fails BookmarkError | Damaged | Stopped {
  claim if fails Damaged(_) { flash.slots == Flash {}.slots }

  position = flash.steps_sewn * step_size
  if not (flash.color() is some(color) and color.position <= position) {
    flash.start_color(Bookmark.start())
  }

  // It looks at every step from the bookmark on, since the decoder's own skipping could pass a
  // change of color. The ratio adds bookmarks too, and those may fall within a step.
  var bookmark = flash.bookmark_for(position), at = bookmark.position.round_up(step_size)
  decoder = Decoder.resume(bookmark, at)
  var offset = min(bookmark.offset, stream.size), step = [u8(0); step_size], filled = 0
  {
    loop {
      // Ask between a step's two bytes. Before them, the decoder may not have reached the step's
      // bookmark, and after them it may have reached the next one.
      progress = decoder.unpack_some(stream[offset..], edit step[filled..filled + 1])
      if progress.consumed == 0 and progress.written == 0 { break }
      offset += progress.consumed
      filled += progress.written
      if filled == 1 { bookmark = decoder.bookmark() }
      if filled < step_size { continue }

      if step == Step.next_color.to_bytes() and bookmark.position == at {
        flash.start_color(bookmark)
      } else {
        flash.store(bookmark)
      }

      if at >= position {
        sew(step)
        flash.steps_sewn += 1
      }

      at += step_size
      filled = 0
    }

    decoder.finish()
    if at < position { fail Damaged.too_short(at + filled) }
  } catch Damaged(damage) {
    flash.forget()
    fail damage
  }
}
