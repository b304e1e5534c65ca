import stitchpack { Bookmark, bookmark_size }

const blank = [u8(0xff); bookmark_size]

// What survives a power cut. Blank it before each new design. Two slots are for the newest
// bookmarks, and the third is for the color's, if you keep that.
pub data Flash { steps_sewn: Int = 0, slots: [[u8; bookmark_size]; 3] = [blank; 3] }

// Returns the last bookmark at or before the position. A slot may be blank, or half written.
pub fn Flash.bookmark_for(self, position: Int) -> Bookmark {
  var best = Bookmark.start()
  for slot in @slots {
    bookmark = Bookmark.from_bytes(slot) catch _ { continue }
    if bookmark.offset > best.offset and bookmark.position <= position { best = bookmark }
  }

  best
}

// Writes a bookmark only if it's new, and then over the older of the two.
pub fn Flash.store(edit self, bookmark: Bookmark) {
  newest = @bookmark_for(Int.max_value())
  if bookmark.offset <= newest.offset { return }
  @slots[if @slots[0] == newest.to_bytes() { 1 } else { 0 }] = bookmark.to_bytes()
}

pub fn Flash.forget(edit self) { @slots = [blank; 3] }

pub fn Flash.color(self) -> Bookmark? {
  Bookmark.from_bytes(@slots[2]) catch _ { none }
}

// The other slots only ever hold bookmarks from within the color that's kept.
pub fn Flash.start_color(edit self, bookmark: Bookmark) {
  @forget()
  @slots[2] = bookmark.to_bytes()
}
