# stitchpack
This package packs and unpacks an embroidery machine's needle moves, in whatever pieces they arrive, in four kilobytes of working memory. It's for a machine's controller that has little room to spare, and for the computer that sends it designs.

A *design* is the bytes that you pack, and a *stream* is what they pack to. Any bytes will do, but stitch.stet has a format that packs well, in which each *step* of the needle takes two bytes. The method is Lempel-Ziv (LZW), with a dictionary of 766 entries and codes that widen from 9 bits to 10. When the dictionary stops paying its way, the encoder signals a *reset* and starts afresh. Straight designs pack to about an eighth of their size, and curved or slanted ones to about a third. Noise grows by about a fifth.

**The four kilobytes are for one coder: its state and the stack of its own calls. Your own functions' frames come on top.** Of 4,096 bytes, an encoder leaves you at least 80, and a decoder at least 136 on x86-64 or 72 on 64-bit ARM. One small helper function can take more than that, so [weigh your controller](docs/memory.md#weighing-your-own-controller).

## Packing and unpacking a design
To try it, make a project and add the package to it:

    stet new my_project tool empty
    cd my_project
    stet add PATH/TO/stitchpack local/stitchpack

Then put this program in src/main.stet, and run it with `stet run src/main.stet`. It's for a computer, since it holds both coders at once and uses the heap.

```stet
import local/stitchpack { Decoder, Encoder }
import local/stitchpack/stitch { Step }

fn main() {
  // Pack a zigzag, a step at a time. The closure could write to a file or a serial line.
  var encoder = Encoder(), buffer = [u8(0); 64], stream = List<u8>()
  for i in 0..10_000 {
    step = Step.move(if i % 2 == 0 { 40 } else { -40 }, 3)
    encoder.push(step.to_bytes(), edit buffer, bytes => stream.extend(bytes))
  }

  encoder.finish(edit buffer, bytes => stream.extend(bytes))

  // Unpack it as it might arrive, 16 bytes at a time.
  var decoder = Decoder(), size = 0
  for packet in stream.chunks(16) {
    decoder.push(packet, edit buffer, bytes => { size += bytes.size })
  }

  decoder.finish()  // This fails if the stream was cut short.
  Console.print("{stream.size} bytes unpacked to {size}")  // 471 bytes unpacked to 20000
}
```

The closure is handed the output, at most a buffer at a time. Pieces and buffers can be as small as one byte, and output may be cut in the middle of a step.

There are other ways to do it:
- If you have a heap and the whole design, call `pack(design)` and `unpack(stream)`. Give `unpack` a `max_size` as well if you don't trust the stream.
- If you want to fill a buffer and get control back, as a controller that sews one step at a time does, call `pack_some`, `finish_some` and `unpack_some`, and ask `is_finished`.
- If you need to take up a design part way, keep a *bookmark*, which is a place where a decoder can start. There's one at each reset. Call `decoder.bookmark()` as you go, and later `Decoder.resume(bookmark, position)`. On a computer, `bookmarks(stream)` lists them all, on the heap.
- If you want a bookmark at each change of color, pass `marked_colors: true` to `Encoder` or `pack`. Such a stream is called *marked*.

### When something goes wrong
Unpacking a damaged stream fails with `ended_early`, `impossible_code`, `wrong_checksum` or `trailing_bytes`, for the first thing that's wrong. The checksum comes last, so a decoder may deliver wrong stitches before it fails. To avoid that, [check the stream before you sew it](docs/controllers.md#checking-a-stream-before-you-sew-it).

If your closure fails, the bytes that it was given are lost, so `is_finished` stays false and any other call but `bookmark` panics. If you need to retry a send, use the `_some` calls, which leave the bytes in your buffer.

## Where to read more
- [Streams, bookmarks and marked colors](docs/streams.md) says how to start in the middle of a design, how a bookmark is stored, and how large a stream can get.
- [Controllers](docs/controllers.md) has code to copy, which checks a stream, takes up a design after a power cut, or sews a color again.
- [Memory](docs/memory.md) gives the size of each coder and controller, and says how to weigh your own.

## Speed
These speeds are in megabytes of design a second, on one x86-64 core at 2.1 GHz. Each is the median of 11 runs, on a machine whose runs vary by a quarter or more.

| Design | Packing | Unpacking |
|-|-|-|
| Straight stitches | 310 | 720 |
| Curved stitches | 120 | 450 |
| Mixed stitches | 240 | 680 |
| Mixed stitches, with marked colors | 230 | 640 |
| Noise | 41 | 150 |
| Nothing but changes of color, marked | 55 | 52 |
| Steps that are crafted to have one hash, which is the slowest input that was tried | 6 | 260 |

The first two rows are for pieces of 256 bytes, and the rest are for `pack` and `unpack`. Pieces and buffers of a single step take several times as long. Listing bookmarks reads about 20 MB of packed stitches a second.

The first of these programs times the first two rows, and the second times the rest. The third is a shorter demo, which streams 40 MB there and back.

    stet build demo/library.stet -o tmp/library && tmp/library
    stet build test/large.stet -o tmp/large && tmp/large
    stet build demo/main.stet -o tmp/demo && tmp/demo

## What's proved
The compiler proves these rules, which proved.stet states of the real calls. They hold for every input, marked or not, every way to cut it and any size of buffer:
- Whatever goes in comes back exactly, including across width changes and resets.
- The packed bytes are the same however the input and the output are cut.
- A stream that's cut short, has an impossible code or a wrong checksum, or has more bytes after its end is reported, with the same error however it's cut. `push` first delivers all that came before the damage. `unpack` fails for nothing else, apart from `max_size`.
- If any one bit of a packed stream is flipped, or several in the same byte, unpacking all of it ends in an error.
- Resuming from any of a stream's own bookmarks delivers exactly what unpacking from the start delivers from that position on. It ends in the same way and with the same last bookmark, except that a position past a sound design's end is `too_short`.
- A marked stream has exactly one bookmark at each change of color. Resuming there delivers that step first, and then the rest of the design.
- A design with no change of color packs to the same bytes, marked or not.
- A stored bookmark reads back the same if its numbers are below 2^62, as those of any stream that fits in memory are. With any one bit flipped, or several in the same byte, it's refused.

Those proofs use a plain model of the format, in model/, which shares no code with the package. Every call of `pack_some`, `finish_some` and `unpack_some` is proved to agree with it. So these hold too:
- The encoder resets exactly as ["When it starts afresh"](docs/streams.md#when-it-starts-afresh) says.
- An unmarked stream takes at most 5/4 of its design's size, plus a 600th, plus 8 bytes. Marking adds at most a byte to that limit for each change of color. No stream takes more than 27/16 of its design's size, plus 6 bytes.
- The checksum is the CRC-32 that Stet's standard library defines. An encoder isn't finished until it has written all four bytes, nor a decoder until it has read them and they match.
- The decoder refuses exactly the codes that format.stet calls impossible. After `impossible_code`, `wrong_checksum` or `too_short`, it refuses all further input, and `finish` fails.
- `unpack_some` never consumes a byte past the stream's end.
- A `_some` call leaves your output alone past the bytes that it says it wrote, even while it skips to a resumed position.
- A decoder always gives the bookmark of the last reset that it has consumed, or else the one that it started from, and that's never ahead of the next byte that it will write. `bookmarks` lists them all in order, or fails as unpacking does.
- `Decoder.resume` fails exactly when the position is before the bookmark's.

These are proved without the model:
- No input, however damaged, and no forged bookmark makes the encoder or the decoder index out of range or overflow.
- They have only four panics: for an empty buffer given to `push` or the encoder's `finish`, for input after an encoder's stream has ended, for going on after your closure has failed, and for a position or an offset of 2^63, which no real stream reaches.
- A `_some` call stops only when its input runs out, its output is full, or the stream ends or is damaged.
- Every call comes to an end, with any size of buffer, and `unpack` never returns more than `max_size` bytes.
- A bookmark is stored in [the documented form](docs/streams.md#the-stored-form), and no bytes but that form are read as one.
- A step that's written as bytes reads back the same.
- When `take_up`, `sew_colors` or `check_or_forget` reports damage, it leaves no bookmark stored.

The compiler checks that an encoder or a decoder never allocates, unless your closure does. Nor does storing or reading a bookmark, or `sew_colors`, unless your machine does.

### Where the proofs stop
- A bookmark has to come from the very bytes that you resume, damaged or not. One that was taken after damage can deliver wrong stitches even from a clean copy. Damage that comes later, before a bookmark's offset, isn't seen by a decoder that resumes there.
- If you use `unpack_some`, check that no bytes are left over, or offer them to it again. Otherwise `finish` succeeds despite extra bytes, and very rarely despite a flipped bit.
- Damage to more than one byte can, very rarely, leave a stream that looks sound.
- What `push` and `finish` hand to a closure is proved for one that collects the bytes. If your closure itself fails with `Damaged`, that says nothing about the stream.
- The rules on results are about calls that return. They don't cover a panic, or `pack`, `unpack` or `bookmarks` running out of memory.
- Apart from the empty buffer's, it isn't proved that each panic comes only for the reason given.
- It isn't proved that the model matches format.stet and these pages. The tests compare the package with a second version of the format, and with streams that were worked by hand.

## What's only tested
- Each coder's state and its own calls fit in 4,096 bytes together, and the sizes in [Memory](docs/memory.md) hold. test/memory.sh checks both tables against the compiler's limits for both processors, with all of a coder's calls and with each alone. Other mixes of them were weighed by hand. Nothing has been run on ARM.
- No function in controller/ takes the room of a second decoder. test/one_decoder.sh weighs each with and without other callers.
- A stream can't be continued after your closure has failed.
- Blank memory isn't read as a bookmark.
- Bookmarks are as far apart, and as close, as [their page](docs/streams.md) says.
- Each marked color has the codes that it would have alone. The model starts afresh at each, but that isn't stated as a claim.
- The controllers sew the right stitches, also from a clean copy after damage, and `sew_colors` misses no change of color. Those tests draw designs, damage and power cuts. test/pages.sh runs the programs on this page and in docs/, and checks that the files shown there are the ones that are tested. slow/new_user.sh, which is run by hand, follows the pages' commands in a new project.
- Designs pack well, and a new pattern soon recovers from an old one.
- Tens of megabytes take seconds. test/large.stet takes 30 MB each of stitches, noise and three extreme inputs there and back, lists their bookmarks and resumes them, against the clock. It does the same with marked colors, for stitches, noise and two extremes of their own. No test checks the table of speeds.

The tests also compare both directions, marked colors, bookmarks and resuming with a slow, plain version (plain.tests), on generated inputs, cuts and damage, including inputs that reach the longest phrase.
