import stitchpack { Damaged, pack }
import ../harming { with_noise }
import ../known { zigzag }
import ./bench { Bench }
import ./machine { Machine }

with Machine = Bench {}

test "a sound stream is sewn" {
  var decoder = Decoder(), buffer = [u8(0); 64]
  stream = pack(zigzag(10_000))
  check_and_sew(edit decoder, stream, edit buffer)
  expect stream.size == 679 and Machine.sewn == zigzag(10_000)
}

test "none of a damaged one is" {
  var decoder = Decoder(), buffer = [u8(0); 64]
  expect check_and_sew(
    edit decoder,
    with_noise(pack(zigzag(10_000))),
    edit buffer,
  ) fails Damaged.wrong_checksum(678)
  expect Machine.sewn == []
}
