// Times a shop's library of made-up designs, each with an encoder and a decoder of its own.

import cli
import random
import stitchpack { Decoder, Encoder }
import ./shop

// Packs and unpacks a library of made-up embroidery designs.
data Options {
  megabytes: Megabytes = 400,  // the size of the library
  seed: Int = 1,               // which library to make up
}

Options is cli.Cli

type Megabytes = u32 where it > 0

// The size of each piece of input, and of the output buffer.
const piece_size = 256

type Totals {
  size: Int = 0,
  packed_size: Int = 0,
  packing: Duration = 0s,
  unpacking: Duration = 0s,
}

fn main() -> u8 {
  options = cli.read<Options>("library") catch e { return cli.report(e) }
  var rng = random.new(options.seed), straight = Totals {}, curved = Totals {}
  var left = Int(options.megabytes) * 1_000_000, is_curved = false
  var stream = List<u8>(), unpacked = List<u8>()
  while left > 0 {
    design = shop.design(edit rng, min(2 * rng.between(10_000, 1_000_000), left), is_curved)
    started = Clock.monotonic()
    pack_pieces(design, edit stream)
    packed = Clock.monotonic()
    unpack_pieces(stream, edit unpacked)
    ended = Clock.monotonic()
    if unpacked != design {
      Log.line("a design came back changed")
      return 1
    }

    edit totals = if is_curved { curved } else { straight }
    totals.size += design.size
    totals.packed_size += stream.size
    totals.packing += packed - started
    totals.unpacking += ended - packed
    left -= design.size
    is_curved = not is_curved
  }

  Console.print("straight: {straight.text()}")
  Console.print("curved: {curved.text()}")
  packing = straight.packing + curved.packing
  unpacking = straight.unpacking + curved.unpacking
  Console.print("in all: packed in {packing.ms()} ms, unpacked in {unpacking.ms()} ms")
  0
}

fn Totals.text(self) -> Text {
  sizes = "{@size.with_commas()} bytes to {@packed_size.with_commas()}"
  "{sizes} in {@packing.ms()} ms, and back in {@unpacking.ms()} ms"
}

fn pack_pieces(design: [u8], edit stream: List<u8>) {
  var encoder = Encoder(), buffer = [u8(0); piece_size]
  stream.clear()
  for piece in design.chunks(piece_size) {
    encoder.push(piece, edit buffer, bytes => stream.extend(bytes))
  }

  encoder.finish(edit buffer, bytes => stream.extend(bytes))
}

fn unpack_pieces(stream: [u8], edit design: List<u8>) {
  var decoder = Decoder(), buffer = [u8(0); piece_size]
  design.clear()
  for piece in stream.chunks(piece_size) {
    decoder.push(piece, edit buffer, bytes => design.extend(bytes))
  }

  decoder.finish()
}
