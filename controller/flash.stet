import stitchpack { Bookmark, Damaged, bookmark_size }

const blank = [u8(0xff); bookmark_size]

// The two newest bookmarks take turns in the recent slots. The color's slot has the one at the
// current color's start, if you keep that.
const first_recent_slot = 0
const second_recent_slot = 1
const color_slot = 2
const slot_count = 3

// What survives a power cut. Blank it before each new design.
pub data Flash {
  // Lower this to go back, but never below 0.
  steps_sewn: Int = 0,
  slots: [[u8; bookmark_size]; slot_count] = [blank; slot_count],
}

// Returns the last bookmark at or before the position. A slot may be blank, or half written.
pub fn Flash.bookmark_for(self, position: Int) -> Bookmark {
  var best = Bookmark.start()
  for slot in @slots {
    bookmark = Bookmark.from_bytes(slot) catch _ { continue }
    if bookmark.offset > best.offset and bookmark.position <= position { best = bookmark }
  }

  best
}

// Writes a bookmark only if it's new, and then over the older of the two recent ones.
pub fn Flash.store(edit self, bookmark: Bookmark) {
  newest = @bookmark_for(Int.max_value())
  if bookmark.offset <= newest.offset { return }

  is_first_newer = @slots[first_recent_slot] == newest.to_bytes()
  @slots[if is_first_newer { second_recent_slot } else { first_recent_slot }] = bookmark.to_bytes()
}

pub fn Flash.forget(edit self) { @slots = [blank; slot_count] }

// Lends itself to some work that unpacks, and forgets its bookmarks if that finds damage. One that
// was taken after the damage would spoil every later try, even from a clean copy.
pub inline fn Flash.forget_on_damage<E>(edit self, work: fn(edit Flash) fails E | Damaged)
    fails E | Damaged {
  work(edit self) catch Damaged(damage) {
    @forget()
    fail damage
  }
}

pub fn Flash.color(self) -> Bookmark? {
  Bookmark.from_bytes(@slots[color_slot]) catch _ { none }
}

// The recent slots only ever hold bookmarks from within the color that's kept.
pub fn Flash.start_color(edit self, bookmark: Bookmark) {
  @forget()
  @slots[color_slot] = bookmark.to_bytes()
}
