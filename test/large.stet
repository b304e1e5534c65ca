// Takes 30 MB of each kind of input through the encoder and back, and times both. Then it lists
// the stream's bookmarks, and resumes from the middle one.

import random
import stitchpack { Decoder }
import ../demo/designs

const size = 30_000_000

// The crafted inputs take up to six seconds, and the others two at most. These leave room for
// a slow and busy machine.
const usual_limit = 10s
const crafted_limit = 30s

fn main() -> u8 {
  var rng = random.new(1)
  noise = rng.bytes(size)
  results = [
    round_trip("stitches", designs.made_up(1, size)),
    round_trip("one byte", List.filled(size, u8(7))),
    round_trip("noise", noise),
    // One phrase is followed by every byte.
    round_trip("wide lists", List.filled_by(size, i => if i % 2 == 0 { 0 } else { noise[i] })),
    // Every step has the same hash, which makes the encoder's lists as long as they get.
    round_trip("one hash", noise[..size / 2].flat_map(byte => [byte *% 248, byte]), crafted_limit),
    round_trip("marked stitches", designs.made_up(1, size), marked_colors: true),
    round_trip("marked noise", noise, marked_colors: true),
    // A marked encoder takes these a byte at a time, and starts afresh at each of the changes.
    round_trip("marked commands", List.filled(size, u8(0x80)), marked_colors: true),
    round_trip(
      "marked changes",
      [u8(0x80), 3].repeat(size / 2),
      crafted_limit,
      marked_colors: true,
    ),
  ]

  if results.has(false) { 1 } else { 0 }
}

fn round_trip(
  name: Str,
  design: [u8],
  time_limit: Duration = usual_limit,
  marked_colors: Bool = false,
) -> Bool {
  started = Clock.monotonic()
  stream = stitchpack.pack(design, marked_colors)
  packed = Clock.monotonic()
  unpacked = stitchpack.unpack(stream) catch e {
    Console.print("{name}: {e}")
    return false
  }

  ended = Clock.monotonic()
  Console.print(
    "{name}: {stream.size} bytes, packed in {packed - started}, unpacked in {ended - packed}"
  )
  if unpacked != design or ended - started >= time_limit { return false }

  // Nothing but changes makes 15 million bookmarks.
  resumes(design, stream, if marked_colors { time_limit } else { usual_limit }) catch e {
    Console.print("{name}: {e}")
    false
  }
}

// It skips half of what follows the bookmark.
fn resumes(design: [u8], stream: [u8], time_limit: Duration) -> Bool {
  started = Clock.monotonic()
  bookmarks = stitchpack.bookmarks(stream)
  listed = Clock.monotonic()
  bookmark = bookmarks[bookmarks.size / 2]
  position = (bookmark.position + design.size) / 2
  var decoder = Decoder.resume(bookmark, position), buffer = [u8(0); 256], rest = List<u8>()
  decoder.push(stream[bookmark.offset..], edit buffer, bytes => rest.extend(bytes))
  decoder.finish()
  ended = Clock.monotonic()
  Console.print("  {bookmarks.size} bookmarks in {listed - started}, resumed in {ended - listed}")
  rest == design[position..]
    and decoder.bookmark() == bookmarks.last()
    and ended - started < time_limit
}
