// Makes up embroidery designs, for the demo and the tests.

import random
import ./patterns { border, fill, satin, start_block, wandering_outline }

// Returns `size` bytes of a design, in blocks of some thousands of stitches that each have a style
// of their own. The same seed always gives the same design.
pub fn made_up(seed: Int, size: Size) -> List<u8> {
  var rng = random.new(seed), design = List<u8>()
  while design.size < size {
    start_block(edit rng, edit design)
    end = min(design.size + rng.between(2000, 40_000), size)
    match rng.below(7) {
      0 | 1 => satin(edit rng, edit design, end, is_upright: true)
      2 | 3 => fill(edit rng, edit design, end, is_slanted: true)
      4 | 5 => border(edit rng, edit design, end)
      else => wandering_outline(edit rng, edit design, end)
    }
  }

  design.truncate(size)
  design
}
