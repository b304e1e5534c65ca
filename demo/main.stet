// Streams a made-up design through the encoder and the decoder, and reports sizes and speeds.

import cli
import stitchpack { Decoder, Encoder }
import ./designs

// Packs and unpacks a made-up embroidery design.
data Options {
  megabytes: Megabytes = 40,  // the size of the design
  seed: Int = 1,              // which design to make up
}

Options is cli.Cli

type Megabytes = u32 where it > 0

// The data arrives in packets, as it would over a serial line.
const packet_size = 256

fn main() -> u8 {
  options = cli.read<Options>("demo") catch e { return cli.report(e) }
  design = designs.made_up(options.seed, Int(options.megabytes) * 1_000_000)

  started = Clock.monotonic()
  stream = pack_packets(design)
  packed = Clock.monotonic()
  unpacked = unpack_packets(stream)
  ended = Clock.monotonic()

  ratio = (F64(design.size) / F64(stream.size)).to_fixed(1)
  Console.print("packed {design.size.with_commas()} bytes in {(packed - started).ms()} ms")
  Console.print("to {stream.size.with_commas()} bytes, which is {ratio} to 1")
  Console.print("unpacked them in {(ended - packed).ms()} ms")
  if unpacked != design {
    Log.line("the design came back changed")
    return 1
  }

  Console.print("every stitch came back")
  0
}

fn pack_packets(design: [u8]) -> List<u8> {
  var encoder = Encoder(), buffer = [u8(0); packet_size], stream = List<u8>()
  for packet in design.chunks(packet_size) {
    encoder.push(packet, edit buffer, bytes => stream.extend(bytes))
  }

  encoder.finish(edit buffer, bytes => stream.extend(bytes))
  stream
}

fn unpack_packets(stream: [u8]) -> List<u8> {
  var decoder = Decoder(), buffer = [u8(0); packet_size], design = List<u8>()
  for packet in stream.chunks(packet_size) {
    decoder.push(packet, edit buffer, bytes => design.extend(bytes))
  }

  decoder.finish()  // Without this, a stream that was cut short would go unnoticed.
  design
}
