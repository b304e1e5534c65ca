import crc
import ./samples { Cut, noise }

fn checksum_in_pieces(bytes: [u8], piece_size: Size) -> u32 {
  var checksum = Checksum()
  for piece in bytes.chunks(piece_size) {
    checksum.add(piece)
    checksum.add([])
  }

  checksum.value
}

test "it's the CRC-32 of zip and PNG" {
  expect Checksum().value == 0
  expect checksum_in_pieces("123456789", each(1..=9)) == 0xcbf4_3926
}

test "however the bytes are cut, it agrees with std's" (bytes: [u8], seed: u8, cut: Cut) {
  input = bytes + noise(seed, 1000)
  expect checksum_in_pieces(input, cut) == crc.crc32(0, input)
}
