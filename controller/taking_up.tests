import ./bench { Bench }
import ./cases { clean_stream, two_colors, with_noise }
import ./machine { Machine }

with Machine = Bench {}

test "after a power cut, it resumes from a stored bookmark" {
  stream = clean_stream()
  expect stream.size == 406 and stream.ends_with([0x5d, 0x3d, 0x14, 0x96])

  var decoder = Decoder(), flash = Flash {}
  Machine.power = 5020
  expect take_up(edit decoder, stream, edit flash) fails Stopped {}
  bookmark = flash.bookmark_for(5000)
  expect (bookmark.position, bookmark.offset) == (4000, 201)

  (Machine.power, Machine.sewn) = (Int.max_value(), [])
  take_up(edit decoder, stream, edit flash)
  expect Machine.sewn.size == 3002 and Machine.sewn == two_colors()[5000..]
}

test "a noisy transfer doesn't spoil the next try" {
  var decoder = Decoder(), flash = Flash {}
  expect take_up(edit decoder, with_noise(clean_stream()), edit flash) fails Damaged.wrong_checksum(
    405
  )

  (flash.steps_sewn, Machine.sewn) = (2510, [])
  take_up(edit decoder, clean_stream(), edit flash)
  expect Machine.sewn.size == 3002 and Machine.sewn.starts_with([0xd8, 0x03, 0x28, 0x03])
  expect Machine.sewn == two_colors()[5000..]
}

test "a copy that ends before the stored bookmark has ended early" {
  var decoder = Decoder(), flash = Flash {}
  Machine.power = 5020
  expect take_up(edit decoder, clean_stream(), edit flash) fails Stopped {}
  expect take_up(
    edit decoder,
    clean_stream()[..each(0, 200, 201)],
    edit flash,
  ) fails Damaged.ended_early
}

test "if the power fails before the error shows, it takes one more error to recover" {
  var decoder = Decoder(), flash = Flash {}
  Machine.power = 5020
  expect take_up(edit decoder, with_noise(clean_stream()), edit flash) fails Stopped {}

  (Machine.power, Machine.sewn) = (Int.max_value(), [])
  expect take_up(edit decoder, clean_stream(), edit flash) fails Damaged.wrong_checksum(405)
  expect Machine.sewn.starts_with([0x03, 0xd8, 0x03, 0x28])

  (flash.steps_sewn, Machine.sewn) = (2510, [])
  take_up(edit decoder, clean_stream(), edit flash)
  expect Machine.sewn == two_colors()[5000..]
}
