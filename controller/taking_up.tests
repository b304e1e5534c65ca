import ./bench { Bench }
import ./cases { clean_stream, two_colors }
import ./machine { Machine }

with Machine = Bench {}

test "after a power cut, it resumes from a stored bookmark" {
  stream = clean_stream()
  expect stream.size == 406 and stream.ends_with([0x5d, 0x3d, 0x14, 0x96])

  var flash = Flash {}
  Machine.power = 5020
  expect take_up(stream, edit flash) fails Stopped {}
  bookmark = flash.bookmark_for(5000)
  expect (bookmark.position, bookmark.offset) == (4000, 201)

  (Machine.power, Machine.sewn) = (Int.max_value(), [])
  take_up(stream, edit flash)
  expect Machine.sewn.size == 3002 and Machine.sewn == two_colors()[5000..]
}
