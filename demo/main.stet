// Streams a made-up design through the encoder and the decoder, and reports sizes and speeds.

import cli
import ./designs
import ./streaming { Megabytes, bytes_in, pack_pieces, unpack_pieces }

// Packs and unpacks a made-up embroidery design.
data Options {
  megabytes: Megabytes = 40,  // the size of the design
  seed: Int = 1,              // which design to make up
}

Options is cli.Cli

fn main() -> u8 {
  options = cli.read<Options>("demo") catch e { return cli.report(e) }
  design = designs.made_up(options.seed, bytes_in(options.megabytes))
  var stream = List<u8>(), unpacked = List<u8>()

  started = Clock.monotonic()
  pack_pieces(design, edit stream)
  packed = Clock.monotonic()
  unpack_pieces(stream, edit unpacked)
  ended = Clock.monotonic()

  ratio = (F64(design.size) / F64(stream.size)).to_fixed(1)
  Console.print("packed {design.size.with_commas()} bytes in {(packed - started).ms()} ms")
  Console.print("to {stream.size.with_commas()} bytes, which is {ratio} to 1")
  Console.print("unpacked them in {(ended - packed).ms()} ms")
  if unpacked != design {
    Log.line("the design came back changed")
    return 1
  }

  Console.print("every stitch came back")
  0
}
