import stitchpack/stitch { Step }

test "a made-up design has the size that was asked for, and is all steps" (seed: u8) {
  design = made_up(seed, 60_000)
  expect design.size == 60_000
  expect design.chunks(2).all(pair => Step.from_bytes(pair[0], pair[1]) is not none)
}

test "the seed decides the design" {
  expect made_up(1, 500) == made_up(1, 500)
  expect made_up(1, 500) != made_up(2, 500)
}
