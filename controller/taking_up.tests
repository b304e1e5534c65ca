import stitchpack { pack }
import ../harming { with_noise }
import ../known { two_colors, two_colors_marked, zigzag }
import ./bench { Bench }
import ./machine { Machine }

with Machine = Bench {}

test "after a power cut, it resumes from a stored bookmark" {
  stream = two_colors_marked()
  expect stream.size == 406 and stream.ends_with([0x5d, 0x3d, 0x14, 0x96])

  var decoder = Decoder(), flash = Flash {}
  Machine.power = 5020
  expect take_up(edit decoder, stream, edit flash) fails Stopped {}
  bookmark = flash.bookmark_for(5000)
  expect (bookmark.position, bookmark.offset) == (4000, 201)

  (Machine.power, Machine.sewn) = (Int.max_value(), [])
  take_up(edit decoder, stream, edit flash)
  expect Machine.sewn.size == 3002 and Machine.sewn == two_colors()[5000..]
}

test "a noisy transfer doesn't spoil the next try" {
  var decoder = Decoder(), flash = Flash {}
  expect take_up(
    edit decoder,
    with_noise(two_colors_marked()),
    edit flash,
  ) fails Damaged.wrong_checksum(405)

  (flash.steps_sewn, Machine.sewn) = (2510, [])
  take_up(edit decoder, two_colors_marked(), edit flash)
  expect Machine.sewn.size == 3002 and Machine.sewn.starts_with([0xd8, 0x03, 0x28, 0x03])
  expect Machine.sewn == two_colors()[5000..]
}

test "a copy that ends before the stored bookmark has ended early" {
  var decoder = Decoder(), flash = Flash {}
  Machine.power = 5020
  expect take_up(edit decoder, two_colors_marked(), edit flash) fails Stopped {}
  expect take_up(
    edit decoder,
    two_colors_marked()[..each(0, 200, 201)],
    edit flash,
  ) fails Damaged.ended_early
}

test "if the power fails before the error shows, it takes one more error to recover" {
  var decoder = Decoder(), flash = Flash {}
  Machine.power = 5020
  expect take_up(edit decoder, with_noise(two_colors_marked()), edit flash) fails Stopped {}

  (Machine.power, Machine.sewn) = (Int.max_value(), [])
  expect take_up(edit decoder, two_colors_marked(), edit flash) fails Damaged.wrong_checksum(405)
  expect Machine.sewn.starts_with([0x03, 0xd8, 0x03, 0x28])

  (flash.steps_sewn, Machine.sewn) = (2510, [])
  take_up(edit decoder, two_colors_marked(), edit flash)
  expect Machine.sewn == two_colors()[5000..]
}

test "it goes back no further than the design's start" {
  var decoder = Decoder(), flash = Flash { steps_sewn: 4 }
  take_up(edit decoder, two_colors_marked(), edit flash)
  expect Machine.sewn == two_colors() and Machine.sewn.size == 8002 and flash.steps_sewn == 4001
}

test "going back to the design's very end sews nothing, and a step further on is an error" {
  var decoder = Decoder(), flash = Flash { steps_sewn: 4011 }
  take_up(edit decoder, two_colors_marked(), edit flash)

  flash = Flash { steps_sewn: 4012 }
  expect take_up(edit decoder, two_colors_marked(), edit flash) fails Damaged.too_short(8002)
  expect Machine.sewn == [] and flash.slots == Flash {}.slots
}

test "a stored bookmark that's spoiled is passed over, and stored again" {
  var decoder = Decoder(), flash = Flash {}
  Machine.power = 5020
  expect take_up(edit decoder, two_colors_marked(), edit flash) fails Stopped {}
  flash.slots[0][0] ^= 1
  expect flash.bookmark_for(5000).offset == 0

  (Machine.power, Machine.sewn) = (Int.max_value(), [])
  take_up(edit decoder, two_colors_marked(), edit flash)
  expect Machine.sewn.size == 3002 and Machine.sewn == two_colors()[5000..]
  bookmark = flash.bookmark_for(5000)
  expect (bookmark.position, bookmark.offset) == (4000, 201)
}

test "trailing bytes show after the whole design, and leave no bookmark stored" {
  var decoder = Decoder(), flash = Flash {}
  expect take_up(edit decoder, two_colors_marked() + [0], edit flash) fails Damaged.trailing_bytes(
    406
  )
  expect Machine.sewn == two_colors() and flash.slots == Flash {}.slots
}

test "half a step at the design's end isn't sewn" {
  stream = pack(zigzag(1) + [0x28])
  expect stream == [0x28, 0x06, 0x60, 0x1b, 0x80, 0x22, 0x20, 0x23, 0x91, 0xa4, 0xd4]

  var decoder = Decoder(), flash = Flash {}
  take_up(edit decoder, stream, edit flash)
  expect Machine.sewn == zigzag(1) and flash.steps_sewn == 2
}
