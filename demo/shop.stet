// Makes up the designs of a shop's library, which may be curved or slanted.
//
// A block is drawn along a straight path, which a curved design then turns and bends. Each needle
// position is rounded to the machine's grid, so equal stitches no longer give equal steps.

import math { tau }
import random
import stitchpack/stitch { Step }

// Returns `size` bytes of a design, in blocks of 100 to 20,000 stitches.
pub fn design(edit rng: random.Rng, size: Size, is_curved: Bool) -> List<u8> {
  var needle = Needle {}
  while needle.steps.size < size {
    needle.start_block(edit rng, is_curved)
    end = min(needle.steps.size + 2 * rng.between(100, 20_000), size)
    match rng.below(4) {
      0 => needle.satin(edit rng, end)
      1 => needle.fill(edit rng, end)
      2 => needle.border(edit rng, end)
      else => needle.outline(edit rng, end)
    }
  }

  needle.steps.truncate(size)
  take needle.steps
}

type Needle {
  steps: List<u8> = [],
  // How far the true position is from the point of the grid where the needle is.
  off_x: F64 = 0.0,
  off_y: F64 = 0.0,
  // The path's direction, and how much that turns with each stitch, in radians.
  heading: F64 = 0.0,
  bend: F64 = 0.0,
}

fn Needle.start_block(edit self, edit rng: random.Rng, is_curved: Bool) {
  jump = Step.move(rng.between(-127, 127), rng.between(-127, 127))
  for step in [Step.trim, :next_color, :lift_needle, jump, :lower_needle] {
    @steps.extend(step.to_bytes())
  }

  (@off_x, @off_y) = (0.0, 0.0)
  @heading = if is_curved { rng.float() * tau } else { 0.0 }
  @bend = if is_curved and rng.below(2) == 0 { (rng.float() - 0.5) / 2000.0 } else { 0.0 }
}

// A zigzag column whose width drifts.
fn Needle.satin(edit self, edit rng: random.Rng, end: Size) {
  var width = rng.between(20, 60)
  pitch = rng.between(2, 4)
  while @steps.size < end {
    @sew(pitch, width)
    @sew(pitch, -width)
    if rng.below(40) == 0 { width = (width + rng.between(-1, 1)).clamp(10, 70) }
  }
}

// Rows of even stitches, back and forth, with a short one wherever a row meets the shape's edge.
fn Needle.fill(edit self, edit rng: random.Rng, end: Size) {
  var length = rng.between(25, 45)
  row_size = rng.between(10, 60)
  while @steps.size < end {
    for _ in 0..row_size + rng.below(3) { @sew(length, 0) }
    @sew(length / rng.between(2, 5), 4)
    length = -length
  }
}

// One small motif, over and over.
fn Needle.border(edit self, edit rng: random.Rng, end: Size) {
  motif = List.filled_by(rng.between(4, 24), _ => (rng.between(-30, 30), rng.between(-30, 30)))
  while @steps.size < end {
    for (along, across) in motif { @sew(along, across) }
  }
}

// A running stitch along the sides of a shape.
fn Needle.outline(edit self, edit rng: random.Rng, end: Size) {
  while @steps.size < end {
    (along, across) = (rng.between(-25, 25), rng.between(-25, 25))
    for _ in 0..rng.between(5, 80) { @sew(along, across) }
  }
}

fn Needle.sew(edit self, along: Int, across: Int) {
  (sin, cos) = (@heading.sin(), @heading.cos())
  x = @off_x + F64(along) * cos - F64(across) * sin
  y = @off_y + F64(along) * sin + F64(across) * cos
  @steps.extend(Step.move(to_grid(x), to_grid(y)).to_bytes())
  (@off_x, @off_y) = (x - x.round(), y - y.round())
  @heading += @bend
}

fn to_grid(distance: F64) -> stitch.Distance {
  distance.round().to_int(-127, 127) else panic("no made-up stitch is that long")
}
