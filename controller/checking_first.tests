import ../harming { with_noise }
import ../known { two_colors, two_colors_marked }
import ./bench { Bench }
import ./machine { Machine }

with Machine = Bench {}

test "a check that fails forgets what an unchecked try stored" {
  var decoder = Decoder(), flash = Flash {}, buffer = [u8(0); 64]
  noisy = with_noise(two_colors_marked())
  Machine.power = 5020
  expect take_up(edit decoder, noisy, edit flash) fails Stopped {}

  (Machine.power, Machine.sewn) = (Int.max_value(), [])
  expect check_and_take_up(
    edit decoder,
    noisy,
    edit buffer,
    edit flash,
  ) fails Damaged.wrong_checksum(405)
  expect Machine.sewn == []

  check_and_take_up(edit decoder, two_colors_marked(), edit buffer, edit flash)
  expect Machine.sewn == two_colors()[5000..]
}
