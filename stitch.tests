test "the format, worked by hand" {
  expect Step.move(3, -2).to_bytes() == [3, 0xfe]
  expect Step.move(-127, 127).to_bytes() == [0x81, 0x7f]
  expect Step.lift_needle.to_bytes() == [0x80, 0]
  expect Step.lower_needle.to_bytes() == [0x80, 1]
  expect Step.trim.to_bytes() == [0x80, 2]
  expect Step.next_color.to_bytes() == [0x80, 3]
}

test "two bytes are read as a step only if that step is written as them" {
  var steps = 0
  for pair in 0..1 << 16 {
    bytes = u16(pair).le_bytes()
    step = Step.from_bytes(bytes[0], bytes[1]) else continue
    expect step.to_bytes() == bytes
    steps += 1
  }

  expect steps == 255 * 255 + 4
}
