// Makes up embroidery designs, for the demo and the tests.

import random
import stitchpack/stitch { Step }

// Returns `size` bytes of a design, in blocks of some thousands of stitches that each have a style
// of their own. The same seed always gives the same design.
pub fn made_up(seed: Int, size: Size) -> List<u8> {
  var rng = random.new(seed), design = List<u8>()
  while design.size < size {
    start_block(edit rng, edit design)
    end = min(design.size + rng.between(2000, 40_000), size)
    match rng.below(7) {
      0 | 1 => satin(edit rng, edit design, end)
      2 | 3 => fill(edit rng, edit design, end)
      4 | 5 => border(edit rng, edit design, end)
      else => outline(edit rng, edit design, end)
    }
  }

  design.truncate(size)
  design
}

fn start_block(edit rng: random.Rng, edit design: List<u8>) {
  jump = Step.move(rng.between(-127, 127), rng.between(-127, 127))
  for step in [Step.trim, :next_color, :lift_needle, jump, :lower_needle] {
    design.extend(step.to_bytes())
  }
}

// A zigzag column whose width drifts.
fn satin(edit rng: random.Rng, edit design: List<u8>, end: Size) {
  var width = rng.between(20, 60)
  pitch = rng.between(2, 4)
  while design.size < end {
    sew(edit design, width, pitch)
    sew(edit design, -width, pitch)
    if rng.below(40) == 0 { width = (width + rng.between(-1, 1)).clamp(10, 70) }
  }
}

// Rows of even stitches, back and forth, with a short one wherever a row meets the shape's edge.
fn fill(edit rng: random.Rng, edit design: List<u8>, end: Size) {
  var length = rng.between(25, 45)
  slant = rng.between(-8, 8)
  row_size = rng.between(10, 60)
  while design.size < end {
    for _ in 0..row_size + rng.below(3) { sew(edit design, length, slant * length.sign()) }
    sew(edit design, length / rng.between(2, 5), 4)
    length = -length
  }
}

// One small motif, over and over.
fn border(edit rng: random.Rng, edit design: List<u8>, end: Size) {
  motif = List.filled_by(rng.between(4, 24), _ => (rng.between(-30, 30), rng.between(-30, 30)))
  while design.size < end {
    for (x, y) in motif { sew(edit design, x, y) }
  }
}

// A running stitch along a wandering curve, which repeats itself very little.
fn outline(edit rng: random.Rng, edit design: List<u8>, end: Size) {
  var heading = rng.float() * 6.0
  while design.size < end {
    x = (25.0 * heading.cos()).round().to_int() else panic("a cosine is finite")
    y = (25.0 * heading.sin()).round().to_int() else panic("a sine is finite")
    sew(edit design, x, y)
    heading += (rng.float() - 0.5) / 8.0
  }
}

fn sew(edit design: List<u8>, x: stitch.Distance, y: stitch.Distance) {
  design.extend(Step.move(x, y).to_bytes())
}
