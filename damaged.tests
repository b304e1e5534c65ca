test "each kind of damage has a message" {
  expect "{Damaged.wrong_checksum(6)}" == "the packed stream's checksum is wrong, at byte 6"
  expect "{Damaged.too_short(9)}" == "the design ends before that position, since its size is 9"
  expect "{Damaged.ended_early}" == "the packed stream ends early"
  expect "{Damaged.impossible_code(4)}" == "the packed stream has an impossible code at byte 4"
  expect "{Damaged.trailing_bytes(2)}" == "there's more data after the packed stream, at byte 2"
}
