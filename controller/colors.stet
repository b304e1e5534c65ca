import hint
import stitchpack { Bookmark, BookmarkError, Damaged, Decoder }
import stitchpack/stitch { Step, step_size }
import ./flash { Flash }
import ./machine { Stopped, sew }

// Sews a marked stream from `flash.steps_sewn` to its end, and keeps the color's bookmark.
export fn sew_colors(stream: [u8], edit flash: Flash) fails BookmarkError | Damaged | Stopped {
  hint.no_inline()
  position = flash.steps_sewn * step_size
  var bookmark = flash.bookmark_for(position)
  var decoder = Decoder.resume(bookmark, position), step = [u8(0); step_size]
  var offset = bookmark.offset, filled = 0
  loop {
    progress = decoder.unpack_some(stream[offset..], edit step[filled..])
    if progress.consumed == 0 and progress.written == 0 { break }
    offset += progress.consumed
    filled += progress.written
    if decoder.bookmark() != bookmark {
      bookmark = decoder.bookmark()
      if starts_color(stream, bookmark) {
        flash.start_color(bookmark)
      } else {
        flash.store(bookmark)
      }
    }

    if filled == step_size {
      sew(step)
      flash.steps_sewn += 1
      filled = 0
    }
  }

  decoder.finish()
}

fn starts_color(stream: [u8], bookmark: Bookmark) -> Bool {
  if bookmark.position % step_size != 0 { return false }

  var decoder = Decoder.resume(bookmark, bookmark.position), step = [u8(0); step_size]
  progress = decoder.unpack_some(stream[bookmark.offset..], edit step)
  progress.written == step_size and step == Step.next_color.to_bytes()
}
