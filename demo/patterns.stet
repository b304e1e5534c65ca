// The kinds of stitching that made-up designs are built from. Each adds moves until the design has
// `end` bytes, or a few more.

import random
import stitchpack/stitch { Distance, Step }

pub fn start_block(edit rng: random.Rng, edit design: List<u8>) {
  jump = Step.move(rng.between(-127, 127), rng.between(-127, 127))
  for step in [Step.trim, :next_color, :lift_needle, jump, :lower_needle] {
    design.extend(step.to_bytes())
  }
}

// A zigzag column whose width drifts. It advances along y if it's upright, and otherwise along x.
pub fn satin(edit rng: random.Rng, edit design: List<u8>, end: Size, is_upright: Bool) {
  var width = rng.between(20, 60)
  pitch = rng.between(2, 4)
  while design.size < end {
    for side in [width, -width] {
      if is_upright { sew(edit design, side, pitch) } else { sew(edit design, pitch, side) }
    }

    if rng.below(40) == 0 { width = (width + rng.between(-1, 1)).clamp(10, 70) }
  }
}

// Rows of even stitches, back and forth, with a short one wherever a row meets the shape's edge.
pub fn fill(edit rng: random.Rng, edit design: List<u8>, end: Size, is_slanted: Bool) {
  var length = rng.between(25, 45)
  slant = if is_slanted { rng.between(-8, 8) } else { 0 }
  row_size = rng.between(10, 60)
  while design.size < end {
    for _ in 0..row_size + rng.below(3) { sew(edit design, length, slant * length.sign()) }
    sew(edit design, length / rng.between(2, 5), 4)
    length = -length
  }
}

// One small motif, over and over.
pub fn border(edit rng: random.Rng, edit design: List<u8>, end: Size) {
  motif = List.filled_by(rng.between(4, 24), _ => (rng.between(-30, 30), rng.between(-30, 30)))
  while design.size < end {
    for (x, y) in motif { sew(edit design, x, y) }
  }
}

// A running stitch along the sides of a shape.
pub fn straight_outline(edit rng: random.Rng, edit design: List<u8>, end: Size) {
  while design.size < end {
    (x, y) = (rng.between(-25, 25), rng.between(-25, 25))
    for _ in 0..rng.between(5, 80) { sew(edit design, x, y) }
  }
}

// A running stitch along a wandering curve, which repeats itself very little.
pub fn wandering_outline(edit rng: random.Rng, edit design: List<u8>, end: Size) {
  var heading = rng.float() * 6.0
  while design.size < end {
    x = (25.0 * heading.cos()).round().to_int() else panic("a cosine is finite")
    y = (25.0 * heading.sin()).round().to_int() else panic("a sine is finite")
    sew(edit design, x, y)
    heading += (rng.float() - 0.5) / 8.0
  }
}

fn sew(edit design: List<u8>, x: Distance, y: Distance) {
  design.extend(Step.move(x, y).to_bytes())
}
