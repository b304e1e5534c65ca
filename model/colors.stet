// What marking colors does to the model's streams, and what it leaves alone.

import ./bits { bits_in }
import ./packing { after_input, is_color_change, packs_to }
import ./resuming { Mark, marks_of }
import ./round_trip { a_design_comes_back, resets_after_byte, resets_after_change, resets_at }
import ./unpacking { after_bits }

pub proof fn a_change_has_one_bookmark(design: [u8], stream: [u8], at: Int) {
  require packs_to(design, true, stream), is_color_change(design, at)
  claim marks_of(stream).count(mark => mark.position == at) == 1

  a_design_comes_back(design, true, stream)
  a_change_has_one_reset(design, at)
  resets = after_bits(bits_in(stream)).resets
  prove every n in 0..resets.size { Mark {}.at(stream, resets[n]).position == resets[n].position }
}

// The start has a bookmark without one, and a position that's still to come has none yet.
proof fn a_change_has_one_reset(design: [u8], at: Int) {
  spec resets = resets_at(after_input(design, true), at)

  claim if at == 0 or at >= design.size {
    resets == 0
  } else if is_color_change(design, at) {
    resets == 1
  }

  decreases design.size

  if is_color_change(design, design.size - 2) {
    before = design[..design.size - 2]
    a_change_has_one_reset(before, at)
    resets_after_change(before, at)
  } else if design.last() is some(byte) {
    before = design[..design.size - 1]
    a_change_has_one_reset(before, at)
    if at != before.size or at == 0 { resets_after_byte(before, byte, at) }
  }
}

pub proof fn no_change_needs_no_mark(design: [u8]) {
  require every at in 0..design.size { not is_color_change(design, at) }
  claim after_input(design, true) == after_input(design, false)
  decreases design.size

  if design.size > 0 { no_change_needs_no_mark(design[..design.size - 1]) }
}
