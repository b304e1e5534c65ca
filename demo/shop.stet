// Makes up the designs of a shop's library, which may be curved or slanted.
//
// A block is drawn along a straight path, which a curved design then turns and bends. Each needle
// position is rounded to the machine's grid, so equal stitches no longer give equal steps.

import math { tau }
import random
import stitchpack/stitch { Step, step_size }
import ./patterns { border, fill, satin, start_block, straight_outline }

// Returns `size` bytes of a design, in blocks of 100 to 20,000 stitches.
pub fn design(edit rng: random.Rng, size: Size, is_curved: Bool) -> List<u8> {
  var steps = List<u8>()
  while steps.size < size {
    start_block(edit rng, edit steps)
    heading = if is_curved { rng.float() * tau } else { 0.0 }
    bend = if is_curved and rng.below(2) == 0 { (rng.float() - 0.5) / 2000.0 } else { 0.0 }
    start = steps.size
    end = min(start + 2 * rng.between(100, 20_000), size)
    match rng.below(4) {
      0 => satin(edit rng, edit steps, end, is_upright: false)
      1 => fill(edit rng, edit steps, end, is_slanted: false)
      2 => border(edit rng, edit steps, end)
      else => straight_outline(edit rng, edit steps, end)
    }

    if is_curved { turn(edit steps[start..], heading, bend) }
  }

  steps.truncate(size)
  steps
}

// Turns the first move by `first_heading`, and each later one by `bend` more, in radians.
fn turn(edit moves: [u8], first_heading: F64, bend: F64) {
  // The offsets are how far the true position is from the point of the grid where the needle is.
  var heading = first_heading, off_x = 0.0, off_y = 0.0
  for at in 0..moves.size by step_size {
    edit move = moves[at..at + step_size]
    some(:move(along, across)) =
      Step.from_bytes(move[0], move[1]) else panic("a block is all moves")
    (sin, cos) = (heading.sin(), heading.cos())
    x = off_x + F64(along) * cos - F64(across) * sin
    y = off_y + F64(along) * sin + F64(across) * cos
    move.copy_from(Step.move(to_grid(x), to_grid(y)).to_bytes())
    (off_x, off_y) = (x - x.round(), y - y.round())
    heading += bend
  }
}

fn to_grid(distance: F64) -> stitch.Distance {
  distance.round().to_int(-127, 127) else panic("no made-up stitch is that long")
}
