import bytes
import sim
import tasks
import ./demo/designs
import ./plain
import ./samples { Cut, Sample, bytes_of, noise }

test "whatever goes in comes back" (sample: Sample) {
  design = bytes_of(sample)
  expect unpack(pack(design)) == design
}

test "so do any bytes" (design: [u8]) { expect unpack(pack(design)) == design }

test "a long design comes back, from a fifth of its size" {
  design = designs.made_up(1, 400_000)
  stream = pack(design)
  expect stream.size < design.size / 5
  expect unpack(stream) == design
}

test "a run that reaches the longest phrase comes back" {
  design = List.filled(300_000, u8(0xff))
  expect unpack(pack(design)) == design
}

test "noise grows by about a quarter at most" (seed: u8, size: u16) {
  design = noise(seed, size / 8)
  expect pack(design).size <= design.size * 5 / 4 + 2
}

test "pushing pieces gives the same stream as packing it whole" (
  sample: Sample,
  cut: Cut,
  room: Cut,
) {
  design = bytes_of(sample)
  var packer = Encoder(), buffer = List.filled(room, u8(0)), sent = List<List<u8>>()
  for piece in design.chunks(cut) {
    packer.push(piece, edit buffer, part => sent.push(copy part))
  }

  packer.finish(edit buffer, part => sent.push(copy part))
  expect sent.flatten() == pack(design)
  expect sent.all(part => part.size > 0)
}

test "damage is reported" {
  stream = pack("abababa")
  expect unpack([]) fails Damaged.ended_early
  expect unpack(stream[..5]) fails Damaged.ended_early
  expect unpack(stream + [0]) fails Damaged.trailing_bytes(6)
  expect unpack(plain.to_stream([65, 259, 257])) fails Damaged.impossible_code(2)
}

test "max_size limits what's unpacked" {
  stream = pack(List.filled(10_000, u8(1)))
  expect unpack(stream, max_size: 10_000).size == 10_000
  expect unpack(stream, max_size: 9999) fails TooLarge { max_size: 9999 }
  expect "{TooLarge { max_size: 9 }}"
    == "the stream unpacks to more than max_size, which is 9 bytes"
}

data Jammed {}

test "a failure to send reaches the caller" {
  var packer = Encoder(), unpacker = Decoder(), buffer = [u8(0); 2]
  expect packer.push("abcdef", edit buffer, _ => fail Jammed {}) fails Jammed {}
  expect unpacker.push(pack("abcdef"), edit buffer, _ => fail Jammed {}) fails Jammed {}
}

test "an encoder can't finish a stream that has lost some bytes" {
  sim.allow_panics(1)
  expect tasks.isolated(() => {
    // Nine bytes are eight whole codes, so the stream would be valid without them.
    var packer = Encoder(), buffer = [u8(0); 9], stream = List<u8>()
    packer.push("abcdefghi", edit buffer, _ => fail Jammed {}) catch _ {}
    packer.finish(edit buffer, part => stream.extend(part))
    unpack(stream)
  }) fails tasks.StopReport { .. }
}

test "a decoder whose bytes weren't delivered hasn't finished" {
  var unpacker = Decoder(), buffer = [u8(0); 9]
  expect unpacker.push(pack("abcdef"), edit buffer, _ => fail Jammed {}) fails Jammed {}
  expect not unpacker.is_finished()
}

test "the encoder and the decoder each fit in four kilobytes" {
  expect (try bytes.memory_size(Encoder())) <= 4096
  expect (try bytes.memory_size(Decoder())) <= 4096
}
