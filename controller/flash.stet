import stitchpack { Bookmark, bookmark_size }

const blank = [u8(0xff); bookmark_size]

// What survives a power cut. Blank it before each new design.
pub data Flash { steps_sewn: Int = 0, slots: [[u8; bookmark_size]; 2] = [blank; 2] }

// Returns the last bookmark at or before the position. A slot may be blank, or half written.
pub fn Flash.bookmark_for(self, position: Int) -> Bookmark {
  var best = Bookmark.start()
  for slot in @slots {
    bookmark = Bookmark.from_bytes(slot) catch _ { continue }
    if bookmark.offset > best.offset and bookmark.position <= position { best = bookmark }
  }

  best
}

// Writes a bookmark only if it's new, and then over the older of the two.
pub fn Flash.store(edit self, bookmark: Bookmark) {
  newest = @bookmark_for(Int.max_value())
  if bookmark.offset <= newest.offset { return }
  @slots[if @slots[0] == newest.to_bytes() { 1 } else { 0 }] = bookmark.to_bytes()
}

pub fn Flash.forget(edit self) { @slots = [blank; 2] }
