import codec
import sim
import tasks
import ./demo/designs
import ./driving { Jammed, pack_by_push, unpack_by_push }
import ./harming { with_bit_flipped }
import ./plain
import ./samples { Cut, Sample, bytes_of, noise }
import ./stitch { Step }

test "whatever goes in comes back" (sample: Sample) {
  design = bytes_of(sample)
  expect unpack(pack(design)) == design
}

test "so do any bytes" (design: [u8]) { expect unpack(pack(design)) == design }

test "a long design comes back, from a fifth of its size" {
  design = designs.made_up(1, 400_000)
  stream = pack(design)
  expect stream.size < design.size / 5
  expect unpack(stream) == design
}

test "a run that reaches the longest phrase comes back" {
  design = List.filled(300_000, u8(0xff))
  expect unpack(pack(design)) == design
}

test "noise grows by about a quarter at most" (seed: u8, size: u16) {
  design = noise(seed, size / 8)
  expect pack(design).size <= design.size * 5 / 4 + 6
}

test "pushing pieces gives the same stream as packing it whole" (
  sample: Sample,
  cut: Cut,
  room: Cut,
) {
  design = bytes_of(sample)
  expect pack_by_push(design, cut, room) == pack(design)
}

test "designs whose streams are known, with pieces and buffers of every size" {
  (design_hex, stream_hex) = each(
    ("", "01012813c52f"),
    ("41", "4102024b3d2152"),
    ("2803d8032803d8032803d803", "2806601b2090a0c10101012a51a724"),
  )
  design = try codec.from_hex(design_hex)
  (cut, room) = (each(1..=15), each(1..=15))
  stream = round_trip(design, cut, room)
  expect codec.hex(stream) == stream_hex
}

test "README.md's zigzag" {
  steps = List.filled_by(10_000, i => Step.move(if i % 2 == 0 { 40 } else { -40 }, 3))
  stream = round_trip(steps.flat_map(step => copy step.to_bytes()[..]), each(1, 2, 16), each(1, 64))
  expect stream.size == 471
  expect stream.last_items(4) == [0xa1, 0xc8, 0x45, 0x67]
}

// Streams the design there and back, and returns what it packed to.
fn round_trip(design: [u8], cut: Size, room: Size) -> List<u8> {
  stream = pack_by_push(design, cut, room)
  expect unpack_by_push(stream, cut, room) == (copy design, :complete)
  stream
}

test "damage is reported" {
  stream = pack("abababa")
  expect unpack([]) fails Damaged.ended_early
  expect unpack(stream[..5]) fails Damaged.ended_early
  expect unpack(stream + [0]) fails Damaged.trailing_bytes(10)
  expect unpack(stream[..9] + [~stream[9]]) fails Damaged.wrong_checksum(9)
  expect unpack(plain.to_stream([65, 259, 257])) fails Damaged.impossible_code(2)
}

test "max_size limits what's unpacked" {
  stream = pack(List.filled(10_000, u8(1)))
  expect unpack(stream, max_size: 10_000).size == 10_000
  expect unpack(stream, max_size: 9999) fails TooLarge { max_size: 9999 }
  expect "{TooLarge { max_size: 9 }}"
    == "the stream unpacks to more than max_size, which is 9 bytes"
}

test "a max_size of 0 allows only the empty design" {
  expect unpack([0x01, 0x01, 0x28, 0x13, 0xc5, 0x2f], max_size: 0) == []
  expect unpack([0x41, 0x02, 0x02, 0x4b, 0x3d, 0x21, 0x52], max_size: 0) fails TooLarge {
    max_size: 0,
  }
}

test "a stream that's too large is stopped before its checksum is read" {
  stream = with_bit_flipped(pack("abababa"), 8 * 9)
  expect unpack(stream, max_size: 6) fails TooLarge { max_size: 6 }
  expect unpack(stream, max_size: 7) fails Damaged.wrong_checksum(9)
}

test "a failure to send reaches the caller" {
  var packer = Encoder(), unpacker = Decoder(), buffer = [u8(0); 2]
  expect packer.push("abcdef", edit buffer, _ => fail Jammed {}) fails Jammed {}
  expect unpacker.push(pack("abcdef"), edit buffer, _ => fail Jammed {}) fails Jammed {}
}

test "an encoder can't finish a stream that has lost some bytes" {
  sim.allow_panics(1)
  expect tasks.isolated(() => {
    // Nine bytes are eight whole codes, so the stream would be valid without them.
    var packer = Encoder(), buffer = [u8(0); 9], stream = List<u8>()
    packer.push("abcdefghi", edit buffer, _ => fail Jammed {}) catch _ {}
    packer.finish(edit buffer, part => stream.extend(part))
    unpack(stream)
  }) fails tasks.StopReport { .. }
}

test "a decoder whose bytes weren't delivered hasn't finished" {
  var unpacker = Decoder(), buffer = [u8(0); 9]
  expect unpacker.push(pack("abcdef"), edit buffer, _ => fail Jammed {}) fails Jammed {}
  expect not unpacker.is_finished()
}

// Takes this many bytes, and then jams.
type Line { room: Int }

fn Line.send(edit self, part: [u8]) fails Jammed {
  if part.size > @room { fail Jammed {} }
  @room -= part.size
}

type EncoderCall = push | finish | pack_some | finish_some

test "wherever a send fails, the encoder never finishes, and refuses every call" (
  design: [u8],
  jam_at: u16,
  room: Cut,
  call: EncoderCall,
  more: [u8],
) {
  var jammed = Encoder(), line = Line { room: jam_at % pack(design).size }
  {
    var buffer = List.filled(room, u8(0))
    jammed.push(design, edit buffer, part => line.send(part))
    jammed.finish(edit buffer, part => line.send(part))
  } catch Jammed(_) {}

  expect not jammed.is_finished()
  sim.allow_panics(1)
  expect tasks.isolated(() => {
    var packer = copy jammed, buffer = List.filled(room, u8(0))
    match call {
      :push => packer.push(more, edit buffer, _ => {})
      :finish => packer.finish(edit buffer, _ => {})
      :pack_some => _ = packer.pack_some(more, edit buffer)
      :finish_some => _ = packer.finish_some(edit buffer)
    }
  }) fails tasks.StopReport { .. }
}

type DecoderCall = push | finish | unpack_some

test "wherever a send fails, the decoder never finishes, and refuses every call" (
  design: [u8],
  jam_at: u16,
  room: Cut,
  call: DecoderCall,
  more: [u8],
) {
  var jammed = Decoder(), line = Line { room: jam_at % (design.size + 1) }
  {
    var buffer = List.filled(room, u8(0))
    jammed.push(pack(design + [0]), edit buffer, part => line.send(part))
  } catch Jammed(_) {}

  expect not jammed.is_finished()
  sim.allow_panics(1)
  expect tasks.isolated(() => {
    var unpacker = copy jammed, buffer = List.filled(room, u8(0))
    match call {
      :push => unpacker.push(more, edit buffer, _ => {})
      :finish => unpacker.finish()
      :unpack_some => _ = unpacker.unpack_some(more, edit buffer)
    }
  }) fails tasks.StopReport { .. }
}
