test "a design has the size that was asked for, and is all steps" (seed: u8, is_curved: Bool) {
  var rng = random.new(seed)
  steps = design(edit rng, 60_000, is_curved)
  expect steps.size == 60_000
  expect steps.chunks(2).all(pair => Step.from_bytes(pair[0], pair[1]) is not none)
}
