// Times a shop's library of made-up designs, each with an encoder and a decoder of its own.

import cli
import random
import ./shop
import ./streaming { Megabytes, bytes_in, pack_pieces, unpack_pieces }

// Packs and unpacks a library of made-up embroidery designs.
data Options {
  megabytes: Megabytes = 400,  // the size of the library
  seed: Int = 1,               // which library to make up
}

Options is cli.Cli

type Totals {
  size: Int = 0,
  packed_size: Int = 0,
  packing: Duration = 0s,
  unpacking: Duration = 0s,
}

fn main() -> u8 {
  options = cli.read<Options>("library") catch e { return cli.report(e) }
  var rng = random.new(options.seed), straight = Totals {}, curved = Totals {}
  var left = bytes_in(options.megabytes), is_curved = false
  var stream = List<u8>(), unpacked = List<u8>()
  while left > 0 {
    design = shop.design(edit rng, min(2 * rng.between(10_000, 1_000_000), left), is_curved)
    started = Clock.monotonic()
    pack_pieces(design, edit stream)
    packed = Clock.monotonic()
    unpack_pieces(stream, edit unpacked)
    ended = Clock.monotonic()
    if unpacked != design {
      Log.line("a design came back changed")
      return 1
    }

    edit totals = if is_curved { curved } else { straight }
    totals.size += design.size
    totals.packed_size += stream.size
    totals.packing += packed - started
    totals.unpacking += ended - packed
    left -= design.size
    is_curved = not is_curved
  }

  Console.print("straight: {straight.text()}")
  Console.print("curved: {curved.text()}")
  packing = straight.packing + curved.packing
  unpacking = straight.unpacking + curved.unpacking
  Console.print("in all: packed in {packing.ms()} ms, unpacked in {unpacking.ms()} ms")
  0
}

fn Totals.text(self) -> Text {
  sizes = "{@size.with_commas()} bytes to {@packed_size.with_commas()}"
  "{sizes} in {@packing.ms()} ms, and back in {@unpacking.ms()} ms"
}
