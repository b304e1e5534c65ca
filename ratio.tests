// Returns after how many phrases the first reset comes, given runs of (count, length).
fn first_reset(runs: [(Int, Int)]) -> Int? {
  var watch = RatioWatch(), phrases = 0
  for (count, length) in runs {
    for _ in 0..count {
      phrases += 1
      if watch.should_reset_after(1, length) { return phrases }
    }
  }

  none
}

test "a dictionary that's still growing is never reset" {
  expect first_reset([(100, 50), (667, 1)]) is none
}

test "a slip is caught at the end of its first window" {
  expect first_reset([(1024, 10), (100, 8)]) == 1056
}

test "a small dip isn't a slip" { expect first_reset([(1024, 10), (1000, 9)]) is none }

test "a window at exactly 7/8 of the average isn't a slip" {
  // The 32 windows have 8,192 bytes, and the last has 224.
  expect first_reset([(32, 9), (960, 8), (32, 7)]) is none
  expect first_reset([(32, 9), (960, 8), (31, 7), (1, 6)]) == 1024
}

test "a full dictionary has to save something" {
  // A window's codes take 40 bytes.
  expect first_reset([(760, 1), (8, 2)]) == 768
  expect first_reset([(759, 1), (9, 2)]) is none
}

test "a steady ratio is left alone until the dictionary is old" {
  expect first_reset([(10_000, each(2, 256))]) == 4096
}

test "phrases can be counted together, up to the next verdict" {
  var watch = RatioWatch()
  expect watch.phrases_until_verdict() == 736
  expect not watch.should_reset_after(700, 7000) and watch.phrases_until_verdict() == 36
  expect not watch.should_reset_after(36, 360) and watch.phrases_until_verdict() == 32
  expect not watch.should_reset_after(32, 320)
  expect not watch.should_reset_after(0, 0)
  expect watch.should_reset_after(32, 256) and watch.phrases_until_verdict() == 736
}
