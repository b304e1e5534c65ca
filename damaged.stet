// The ways in which unpacking a stream can fail.

import ./model/unpacking { Ending, ending }

// Each offset counts from the start of the stream, and is that of the byte where the damage shows.
pub type Damaged =
  | ended_early
  | impossible_code(offset: Int)
  | trailing_bytes(offset: Int)
  | wrong_checksum(offset: Int)
  // The checksum matched, but the design has only this many bytes, and ends before the position
  // that the decoder was to resume at.
  | too_short(size: Int)

Damaged is Shown {
  fn text(self) -> Text {
    match self {
      :ended_early => "the packed stream ends early"
      :impossible_code(offset) => "the packed stream has an impossible code at byte {offset}"
      :trailing_bytes(offset) => "there's more data after the packed stream, at byte {offset}"
      :wrong_checksum(offset) => "the packed stream's checksum is wrong, at byte {offset}"
      :too_short(size) => "the design ends before that position, since its size is {size}"
    }
  }
}

// Whether it's the first thing that's wrong with the stream.
pub spec fn is_damage_in(stream: [u8], damage: Damaged) -> Bool {
  ending(stream) == damage.ending()
}

internal spec fn Damaged.ending(self) -> Ending {
  match self {
    :ended_early => :ended_early
    :impossible_code(offset) => :impossible_code(offset)
    :trailing_bytes(offset) => :trailing(offset)
    :wrong_checksum(offset) => :wrong_checksum(offset)
    :too_short(size) => :too_short(size)
  }
}
