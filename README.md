# stitchpack
Packs and unpacks an embroidery machine's needle moves, in whatever pieces they arrive, in four kilobytes of working memory. It's a Lempel-Ziv coder (LZW) with 766 dictionary entries and codes that widen from 9 bits to 10. It takes any bytes, and stitch.stet has a two-byte stitch format that packs well.

**The four kilobytes are for one coder: its state and the stack of its own calls. Your own functions' frames come on top.** Of 4,096 bytes, an encoder leaves you at least 80, and a decoder at least 136 on x86-64 or 72 on 64-bit ARM. One small helper function can take more than that, so [weigh your controller](#memory).

Add it to your project with `stet add PATH/TO/stitchpack local/stitchpack`. This first example is for a computer, since it holds both coders at once and uses the heap.

```stet
import local/stitchpack { Decoder, Encoder }
import local/stitchpack/stitch { Step }

fn main() {
  // Pack a zigzag, a step at a time. The closure could write to a file or a serial line.
  var encoder = Encoder(), buffer = [u8(0); 64], stream = List<u8>()
  for i in 0..10_000 {
    step = Step.move(if i % 2 == 0 { 40 } else { -40 }, 3)
    encoder.push(step.to_bytes(), edit buffer, bytes => stream.extend(bytes))
  }

  encoder.finish(edit buffer, bytes => stream.extend(bytes))

  // Unpack it as it might arrive, 16 bytes at a time.
  var decoder = Decoder(), size = 0
  for packet in stream.chunks(16) {
    decoder.push(packet, edit buffer, bytes => { size += bytes.size })
  }

  decoder.finish()  // This fails if the stream was cut short.
  Console.print("{stream.size} bytes unpacked to {size}")  // 471 bytes unpacked to 20000
}
```

| To | Call |
|-|-|
| Stream, and be handed the output | `push` for each piece, and then `finish` |
| Fill a buffer and get control back, as a controller that sews one step at a time does | `pack_some`, `finish_some` and `unpack_some`, with `is_finished` |
| Take up a design part way | `decoder.bookmark()` as you go, and later `Decoder.resume(bookmark, position)` |
| Have a bookmark at each change of color | `Encoder(marked_colors: true)` or `pack(design, marked_colors: true)` |
| Do a whole design at once, on the heap | `pack(design)` and `unpack(stream, max_size)` |
| List a whole stream's bookmarks, on the heap | `bookmarks(stream)` |

Pieces and buffers can be as small as one byte, and output may be cut in the middle of a step. Unpacking fails with `ended_early`, `impossible_code`, `wrong_checksum` or `trailing_bytes`, for the first thing that's wrong. format.stet describes the stream.

If your closure fails, the bytes that it was given are lost, so `is_finished` stays false and any other call but `bookmark` panics. If you need to retry a send, use the `_some` calls, which leave the bytes in your buffer.

The controllers below are also in controller/, ready to copy. They reach the machine through a port:

```stet file=controller/machine.stet
// Your firmware provides this. It returns false if the power is failing or the bytes can't be sent.
pub port Machine {
  sews(bytes: [u8]) -> Bool
}

pub data Stopped {}

pub fn sew(bytes: [u8]) fails Stopped {
  if not Machine.sews(bytes) { fail Stopped {} }
}
```

## Checking a stream before you sew it
Every stream ends with four bytes of checksum, the CRC-32 of the packed bytes before them. It guards against accidents, and not against tampering, since anyone who changes a stream can give it a new checksum. A stream that was packed before there were checksums fails with `ended_early`.

**Stitches are delivered as they arrive, before the checksum is known.** So a controller that sews as it unpacks may have sewn wrong stitches by the time it gets the error. To avoid that, store the stream and unpack it twice, throwing the stitches away the first time:

```stet file=controller/checking.stet
import local/stitchpack { Damaged, Decoder }
import ./machine { Stopped, sew }

// Fails unless the whole stream is sound. Being `inline` saves `check_and_sew` a frame.
pub inline fn check(edit decoder: Decoder, stream: [u8], edit buffer: [u8]) fails Damaged {
  decoder = Decoder()
  decoder.push(stream, edit buffer, _ => {})
  decoder.finish()
}

pub fn check_and_sew(edit decoder: Decoder, stream: [u8], edit buffer: [u8])
    fails Damaged | Stopped {
  check(edit decoder, stream, edit buffer)

  decoder = Decoder()
  decoder.push(stream, edit buffer, sew)
  decoder.finish()
}
```

**Make one decoder, at the entry point that your firmware calls, and lend it to everything else.** A decoder can take its room for as long as its function runs, even before it's made. So if a function and something that it calls each make one, they may take the room of two. The functions on this page start afresh with the one that they're lent, so you can call them from anywhere:

```stet file=controller/entries/checking.stet
import local/stitchpack { Damaged, Decoder }
import ../checking { check, check_and_sew }
import ../machine { Stopped }

export fn on_download(stream: [u8], edit buffer: [u8]) fails Damaged {
  var decoder = Decoder()
  check(edit decoder, stream, edit buffer)
}

export fn on_start(stream: [u8], edit buffer: [u8]) fails Damaged | Stopped {
  var decoder = Decoder()
  check_and_sew(edit decoder, stream, edit buffer)
}
```

This controller fits in four kilobytes, and either pass can take the stream in pieces. Give the check every byte that you stored. Damage can, very rarely, look like an earlier end with a right checksum, and then only the bytes that are left over show it. `push` reports those, but `unpack_some` leaves them to you.

## Taking up a design part way
A *position* counts the design's bytes, and an *offset* the packed stream's, each from 0. A stream has a bookmark at its start, `Bookmark.start()`, and one for each reset. Each has a `position` and an `offset`.

- `decoder.bookmark()` gives that of the last reset in the bytes that it has consumed, or else the one that it started from. You can ask at any time, even after an error or a failed send, but one that comes after damage may be wrong. It may be ahead of what you've sewn, though never of the next byte that the decoder will write, and one call can pass several.
- `Decoder.resume(bookmark, position)` delivers the design from that position on, even within a step. Give it the stream from `bookmark.offset` on. Its errors count offsets from the whole stream's start.
- A resumed decoder checks the checksum only for the bytes that you give it, and takes the bookmark's word for those before. **It never reads those, so it can finish on a stream that's damaged there.** To know that a stored stream is sound, `check` all of it.
- A position before the bookmark's fails at once with `before_bookmark`. One past the design's end fails with `too_short` and the design's size, once the checksum has matched.

This controller stores bookmarks as it sews, loses power, and resumes ten steps back. That's before its newest bookmark, which is why it keeps two. If unpacking fails, it forgets them.

```stet file=controller/flash.stet
import local/stitchpack { Bookmark, Damaged, bookmark_size }

const blank = [u8(0xff); bookmark_size]

// The two newest bookmarks take turns in the recent slots. The color's slot has the one at the
// current color's start, if you keep that.
const first_recent_slot = 0
const second_recent_slot = 1
const color_slot = 2
const slot_count = 3

// What survives a power cut. Blank it before each new design.
pub data Flash {
  // Lower this to go back, but never below 0.
  steps_sewn: Int = 0,
  slots: [[u8; bookmark_size]; slot_count] = [blank; slot_count],
}

// Returns the last bookmark at or before the position. A slot may be blank, or half written.
pub fn Flash.bookmark_for(self, position: Int) -> Bookmark {
  var best = Bookmark.start()
  for slot in @slots {
    bookmark = Bookmark.from_bytes(slot) catch _ { continue }
    if bookmark.offset > best.offset and bookmark.position <= position { best = bookmark }
  }

  best
}

// Writes a bookmark only if it's new, and then over the older of the two recent ones.
pub fn Flash.store(edit self, bookmark: Bookmark) {
  newest = @bookmark_for(Int.max_value())
  if bookmark.offset <= newest.offset { return }

  is_first_newer = @slots[first_recent_slot] == newest.to_bytes()
  @slots[if is_first_newer { second_recent_slot } else { first_recent_slot }] = bookmark.to_bytes()
}

pub fn Flash.forget(edit self) { @slots = [blank; slot_count] }

// Lends itself to some work that unpacks, and forgets its bookmarks if that finds damage. One that
// was taken after the damage would spoil every later try, even from a clean copy.
pub inline fn Flash.forget_on_damage<E>(edit self, work: fn(edit Flash) fails E | Damaged)
    fails E | Damaged {
  work(edit self) catch Damaged(damage) {
    @forget()
    fail damage
  }
}

pub fn Flash.color(self) -> Bookmark? {
  Bookmark.from_bytes(@slots[color_slot]) catch _ { none }
}

// The recent slots only ever hold bookmarks from within the color that's kept.
pub fn Flash.start_color(edit self, bookmark: Bookmark) {
  @forget()
  @slots[color_slot] = bookmark.to_bytes()
}
```

```stet file=controller/gathering.stet
// What `take_up` and `sew_colors` share to gather a step, since a decoder may stop within one.
//
// Each keeps its own loop and variables. Sharing those as well, in a record or behind a closure,
// takes up to 80 bytes more of the stack.

import local/stitchpack { Bookmark, Damaged, Decoder }

// A real controller would ask for the stream from the bookmark's offset on, and read it as it came.
// A copy that was cut short may have nothing there, and then the decoder's `finish` fails.
internal inline fn first_offset(stream: [u8], bookmark: Bookmark) -> Int {
  min(bookmark.offset, stream.size)
}

// Unpacks into the part of a step that's missing, and moves `offset` on. Returns how many bytes it
// wrote, which may be 0, or none once the stream has no more to give.
internal inline fn gather(
  edit decoder: Decoder,
  stream: [u8],
  edit offset: Int,
  edit missing: [u8],
) -> Size? fails Damaged {
  progress = decoder.unpack_some(stream[offset..], edit missing)
  if progress.consumed == 0 and progress.written == 0 { return none }
  offset += progress.consumed
  progress.written
}
```

```stet file=controller/taking_up.stet
import local/stitchpack { BookmarkError, Damaged, Decoder }
import local/stitchpack/stitch { step_size }
import ./flash { Flash }
import ./gathering { first_offset, gather }
import ./machine { Stopped, sew }

// After a thread break or a power cut, it sews this many steps again, so as to leave no gap.
pub const overlap_steps = 10

// Sews to the design's end, from `overlap_steps` before where it stopped.
pub fn take_up(edit decoder: Decoder, stream: [u8], edit flash: Flash)
    fails BookmarkError | Damaged | Stopped {
  claim if fails Damaged(_) { flash.slots == Flash {}.slots }

  flash.steps_sewn = max(flash.steps_sewn - overlap_steps, 0)
  position = flash.steps_sewn * step_size
  bookmark = flash.bookmark_for(position)
  decoder = Decoder.resume(bookmark, position)
  var offset = first_offset(stream, bookmark), step = [u8(0); step_size], filled = 0
  flash.forget_on_damage((edit kept) => {
    loop {
      filled += gather(edit decoder, stream, edit offset, edit step[filled..]) else break
      kept.store(decoder.bookmark())
      if filled == step_size {
        sew(step)
        kept.steps_sewn += 1
        filled = 0
      }
    }

    decoder.finish()
  })
}
```

To try it, controller/bench.stet has a stand-in for the machine:

```stet
import local/stitchpack { Decoder, pack }
import local/stitchpack/stitch { step_size }
import ./controller/bench { Bench }
import ./controller/flash { Flash }
import ./controller/machine { Machine, Stopped }
import ./controller/taking_up { take_up }

fn main() {
  design = [u8(0x28), 0x03, 0xd8, 0x03].repeat(500_000)
  stream = pack(design)

  // The power fails just after the bookmark at 1,426,178.
  var decoder = Decoder(), flash = Flash {}, bench = Bench { power: 1_426_186 }
  with Machine = edit bench { take_up(edit decoder, stream, edit flash) catch Stopped(_) {} }

  position = (flash.steps_sewn - 10) * step_size
  bookmark = flash.bookmark_for(position)
  Console.print("{bookmark.position} at {bookmark.offset}")  // 713089 at 5090

  bench = Bench {}
  with Machine = edit bench { take_up(edit decoder, stream, edit flash) }
  Console.print("{bench.sewn == design[position..]}")  // true
}
```

**The hoop's place, the needle and the color are the controller's to remember.** A bookmark has none of them, and moves are relative. So keep them for the step that you'll go back to, and restore them before you sew.

**A bookmark from another stream may deliver wrong stitches before an error shows,** which may not be until the checksum. Nothing in a bookmark says which stream it's from.

In a stream that this package packs without marked colors, bookmarks are 768 to 4,096 phrases apart. That's 929 to 5,090 bytes of the stream, or at most 5.3 seconds at 9,600 baud, and 768 to 1,015,936 bytes of the design. So with the last two, you can go back at least 384 steps from the newest. A short design has only the one at its start, and another packer's resets may be anywhere.

### After an error
**When unpacking ends in an error, forget all of that design's stored bookmarks,** and use the stream's start next time. One that was taken after the damage reads back like any other, but has the wrong position or checksum. Resuming from it would sew wrong stitches and fail every time, even from a clean copy. A power cut or a failed send forgets nothing. The count of steps may include wrong ones too, so have the operator choose where to go on.

A check is unpacking too, since an earlier try may have stored bookmarks from the copy that it refuses. So a controller that stores bookmarks makes all of its checks like this:

```stet file=controller/checking_first.stet
import local/stitchpack { BookmarkError, Damaged, Decoder }
import ./checking { check }
import ./flash { Flash }
import ./machine { Stopped }
import ./taking_up { take_up }

pub fn check_or_forget(edit decoder: Decoder, stream: [u8], edit buffer: [u8], edit flash: Flash)
    fails Damaged {
  claim if fails { flash.slots == Flash {}.slots } else { flash == old flash }

  flash.forget_on_damage((edit _flash) => check(edit decoder, stream, edit buffer))
}

pub fn check_and_take_up(edit decoder: Decoder, stream: [u8], edit buffer: [u8], edit flash: Flash)
    fails BookmarkError | Damaged | Stopped {
  check_or_forget(edit decoder, stream, edit buffer, edit flash)
  take_up(edit decoder, stream, edit flash)
}
```

**If the power fails before the error shows, only checking the stream first keeps wrong stitches out.** The controller then still has the bad bookmark, and even a clean copy sews wrong stitches from it, until that try fails in its turn. So check each copy before you sew any of it. Checking a later copy says nothing about the bookmarks that an unchecked one left.

### The stored form
`to_bytes` gives `bookmark_size` bytes, which is 26, and the same ones on any machine. Each number has its lowest byte first.

| Bytes | Hold |
|-|-|
| 0 to 7 | The position |
| 8 to 15 | The offset |
| 16 to 19 | The CRC-32 of the stream's bytes before that offset |
| 20 | How many bits follow the reset code in its last byte, from 0 to 7 |
| 21 | Those bits, moved down to the lowest places, with zeros above them |
| 22 to 25 | The CRC-32 of bytes 0 to 21 |

`Bookmark.from_bytes` fails with `bad_bookmark` for any other size, for a wrong CRC, which covers blank memory and any flipped bit, and for a field that's out of range. A position or an offset has to be below 2^62, so that a forged one can't make a decoder's counts overflow.

## Marking colors
To sew a color again with no wait, ask for marked colors, by `Encoder(marked_colors: true)` or `pack(design, marked_colors: true)`. The stream then has exactly one bookmark at each change of color, and resuming there delivers that step first. The format is the same, so a decoder needn't be told.

A change of color is the step `80 03`, at an even position. The encoder ends its phrase just before that step and writes a reset, unless the position is 0 or it resets there anyway. So each color has the codes that it would have if it were packed alone, and a design with no change of color packs to the same bytes, marked or not.

This controller keeps the current color's bookmark as it sews, with one decoder and no heap, and misses no change of color. Use it in place of `take_up`, for the whole design. It sews from `flash.steps_sewn`, so lower that first to go back. To go back before the color that it has kept, it has to read the stream from its start.

```stet file=controller/colors.stet
import local/stitchpack { Bookmark, BookmarkError, Damaged, Decoder }
import local/stitchpack/stitch { Step, step_size }
import ./flash { Flash }
import ./gathering { first_offset, gather }
import ./machine { Stopped, sew }

// Sews a marked stream from `flash.steps_sewn` to its end, and keeps the color's bookmark.
// Unlike `take_up`, it has no overlap, so that a color can be sewn again from its very start.
pub fn sew_colors(edit decoder: Decoder, stream: [u8], edit flash: Flash)
    fails BookmarkError | Damaged | Stopped {
  claim if fails Damaged(_) { flash.slots == Flash {}.slots }

  position = flash.steps_sewn * step_size
  if not (flash.color() is some(color) and color.position <= position) {
    flash.start_color(Bookmark.start())
  }

  // It looks at every step from the bookmark on, since the decoder's own skipping could pass a
  // change of color. The ratio adds bookmarks too, and those may fall within a step.
  var bookmark = flash.bookmark_for(position), at = bookmark.position.round_up(step_size)
  decoder = Decoder.resume(bookmark, at)
  var offset = first_offset(stream, bookmark), step = [u8(0); step_size], filled = 0
  flash.forget_on_damage((edit kept) => {
    loop {
      // Ask between a step's two bytes. Before them, the decoder may not have reached the step's
      // bookmark, and after them it may have reached the next one.
      filled += gather(edit decoder, stream, edit offset, edit step[filled..filled + 1]) else break
      if filled == 1 { bookmark = decoder.bookmark() }
      if filled < step_size { continue }

      if step == Step.next_color.to_bytes() and bookmark.position == at {
        kept.start_color(bookmark)
      } else {
        kept.store(bookmark)
      }

      if at >= position {
        sew(step)
        kept.steps_sewn += 1
      }

      at += step_size
      filled = 0
    }

    decoder.finish()
    if at < position { fail Damaged.too_short(at + filled) }
  })
}
```

```stet
import local/stitchpack { Bookmark, Decoder, bookmarks, pack }
import local/stitchpack/stitch { Step, step_size }
import ./controller/bench { Bench }
import ./controller/colors { sew_colors }
import ./controller/flash { Flash }
import ./controller/machine { Machine, Stopped }

fn main() {
  // Three colors of zigzag, of which the second is long enough for a bookmark of its own.
  zigzag = [u8(0x28), 0x03, 0xd8, 0x03]
  var design = zigzag.repeat(1000)
  for count in [200_000, 1000] {
    design.extend(Step.next_color.to_bytes())
    design.extend(zigzag.repeat(count))
  }

  stream = pack(design, marked_colors: true)
  found = bookmarks(stream)
  Console.print("{found.map(bookmark => bookmark.position)}")  // [0, 4000, 716898, 804002]

  // It stops late in the second color, and sews that color again.
  var decoder = Decoder(), flash = Flash {}, bench = Bench { power: 800_000 }
  with Machine = edit bench { sew_colors(edit decoder, stream, edit flash) catch Stopped(_) {} }

  color = flash.color() else Bookmark.start()
  Console.print("{color.position} at {color.offset}")  // 4000 at 201

  flash.steps_sewn = color.position / step_size
  bench = Bench {}
  with Machine = edit bench { sew_colors(edit decoder, stream, edit flash) }
  Console.print("{bench.sewn == design[4000..]}")  // true
}
```

**How large it can get.** An unmarked stream takes at most 5/4 of its design's size, plus a 600th, plus 8 bytes. A marked one takes at most that plus a byte for each change of color, and never more than 27/16 of the design's size, plus 6 bytes. So if you set room aside without counting the changes, use the second. A design of nothing but changes comes within 2 bytes of it. Each color has to learn its stitches again, so short colors that are alike can pack far worse than they do unmarked.

**How close its bookmarks can be.** Two changes in a row have bookmarks one step apart, which is 3 or 4 bytes of the stream. If the ratio slips just before a change, two can be only 1 byte of the design apart, and 2 of the stream. They're at most 4,096 phrases apart, as in any stream that this package packs. So a controller can't count on its last two to go back 384 steps, or to have the color's start. Keep the color's bookmark as well, as `sew_colors` does.

## When it starts afresh
Once the dictionary is full, the encoder judges each window of 32 phrases. It signals a reset if the window covered less than 7/8 of the bytes that the average window has since the last reset, if its codes saved nothing, or if the dictionary has been used for 4,096 phrases. With marked colors it also resets at each change of color, and the counts start again there.

## Memory
A coder's state and the stack of its own calls fit in 4,096 bytes together, on both x86-64 and 64-bit ARM. That leaves out your own functions' frames, your buffers, the bookmarks that you keep, the code, and the checksum's 8 KB of tables, which never change.

Each size here is in bytes, and each stack is the compiler's limit for any path, with a closure that sends the bytes on and may fail. The compiler lays out the calls by which of them you use, so the rows for only some give the worst case.

| | State | Its calls on x86-64 | Left for you | Its calls on ARM | Left for you |
|-|-|-|-|-|-|
| Encoder, with all its calls in use | 3,456 | 528 | 112 | 528 | 112 |
| Encoder, with only some | 3,456 | 560 | 80 | 560 | 80 |
| Decoder, with all its calls in use | 3,512 | 448 | 136 | 480 | 104 |
| Decoder, with only some | 3,512 | 448 | 136 | 512 | 72 |

These are the limits for whole controllers, with the coder's state and their own frames. Those in controller/entries/ only make a decoder and call the functions that this page shows. Other callers can shift a limit, so weigh your own.

| Controller | x86-64 | ARM |
|-|-|-|
| controller/entries/checking.stet: `check_and_sew` and `check` | 4,016 | 3,984 |
| controller/entries/taking_up.stet: `take_up` | 4,032 | 4,048 |
| controller/entries/checking_first.stet: `check_and_take_up`, `check_or_forget` and `take_up` | 4,160 | 4,144 |
| controller/entries/colors.stet: `sew_colors` | 4,080 | 4,096 |
| test/memory/controllers/streaming.stet: a whole stream either way, with no helper | 4,048 | 4,048 |
| test/memory/controllers/resuming.stet: resuming by `push`, and storing bookmarks | 4,064 | 4,128 |
| test/memory/controllers/stepping.stet: the same by `unpack_some` | 4,000 | 4,064 |
| test/memory/controllers/helped_decoder.stet: a decoder that's fed through one helper | 4,320 | 4,432 |
| test/memory/controllers/helped_encoder.stet: an encoder with two helpers | 4,464 | 4,544 |

So even small helpers cost about 270 to 500 bytes, over streaming with none. These are the last two:

```stet file=test/memory/controllers/helped_decoder.stet
import local/stitchpack { Damaged, Decoder }
import /controller/machine { Stopped, sew }

fn feed(edit decoder: Decoder, bytes: [u8], edit buffer: [u8]) {
  for piece in bytes.chunks(16) { decoder.push(piece, edit buffer, sew) }
}

export fn run(a: [u8], b: [u8], edit buffer: [u8]) fails Stopped | Damaged {
  var decoder = Decoder()
  feed(edit decoder, a, edit buffer)
  feed(edit decoder, b, edit buffer)
  decoder.finish()
}
```

```stet file=test/memory/controllers/helped_encoder.stet
import local/stitchpack { Encoder }
import local/stitchpack/stitch { Step }
import /controller/machine { Stopped, sew }

fn put(edit encoder: Encoder, bytes: [u8], edit buffer: [u8]) {
  encoder.push(bytes, edit buffer, sew)
}

fn put_color(edit encoder: Encoder, color: [u8], edit buffer: [u8]) {
  put(edit encoder, Step.trim.to_bytes(), edit buffer)
  put(edit encoder, Step.next_color.to_bytes(), edit buffer)
  for piece in color.chunks(16) { put(edit encoder, piece, edit buffer) }
}

export fn run(a: [u8], b: [u8], edit buffer: [u8]) fails Stopped {
  var encoder = Encoder(marked_colors: true)
  put_color(edit encoder, a, edit buffer)
  put_color(edit encoder, b, edit buffer)
  encoder.finish(edit buffer, sew)
}
```

### Weighing your own controller
Mark its entry points `export fn`, and build it as a C library for your processor, which is `x86_64-linux-gnu` or `aarch64-linux-gnu`. Any machine can build for either, since nothing is run. The header then has the limit for its deepest call:

    stet build --lib c --target aarch64-linux-gnu controller/entries/taking_up.stet -o tmp/weighed
    grep 'define.*own_stack' tmp/weighed/taking_up.h

That counts a coder that's in a local variable, so add the state of one that you keep elsewhere. Add whatever isn't written in Stet too: the C that calls it, your ports' operations, the C library and any interrupt handler. Weigh it again after each change, and for the build that you ship, use `stet release` in place of `stet build`.

## Speed
These were measured on x86-64, on one core at 2.1 GHz. Each speed is the median of 11 runs, on a machine whose runs vary by a tenth or more.

| | Straight designs | Curved designs | Noise |
|-|-|-|-|
| Encoder | 370 MB/s | 145 MB/s | 50 MB/s |
| Decoder | 845 MB/s | 535 MB/s | 175 MB/s |

In runs side by side with the version that had none, the checksum cost 1 to 3% of the speed of packing, and 7 to 11% of that of unpacking. The table's speeds are from before there were bookmarks. Side by side, bookmarks cost 1 to 4% of the speed of unpacking, about 6% with pieces of 16 bytes, and about 10% with pieces of a single step. Listing them reads about 20 MB of packed stitches a second.

The table is also from before colors could be marked. Side by side, an encoder that isn't asked is up to 4% slower for that, or 6% with a buffer of one byte. One that is asked is up to 12% slower than it was with pieces of 16 bytes or more, and takes up to 1.7 times as long with single steps or a one-byte buffer. A design of nothing but changes packs at about 55 MB/s.

Straight designs pack to about an eighth of their size, curved or slanted ones to about a third, and noise grows by about a fifth. The designs were timed in pieces of 256 bytes, and noise by `pack` and `unpack`. Pieces and buffers of a single step take several times as long. The slowest input that was tried, which is crafted so that every step has the same hash, packs at about 6 MB/s.

One demo streams 40 MB of made-up stitches there and back, and the other times a shop's library of 400 MB:

    stet build demo/main.stet -o tmp/demo && tmp/demo
    stet build demo/library.stet -o tmp/library && tmp/library

## What's proved
proved.stet states these of the real calls, for every input, marked or not, every way to cut it and any size of buffer:
- Whatever goes in comes back exactly, including across width changes and resets.
- The packed bytes are the same however the input and the output are cut.
- A stream that's cut short, has an impossible code or a wrong checksum, or has more bytes after its end is reported, with the same error however it's cut. `push` first delivers all that came before the damage. `unpack` fails for nothing else, apart from `max_size`.
- If any one bit of a packed stream is flipped, or several in the same byte, unpacking all of it ends in an error.
- Resuming from any of a stream's own bookmarks delivers exactly what unpacking from the start delivers from that position on. It ends in the same way and with the same last bookmark, except that a position past a sound design's end is `too_short`.
- A marked stream has exactly one bookmark at each change of color. Resuming there delivers that step first, and then the rest of the design.
- A design with no change of color packs to the same bytes, marked or not.
- A stored bookmark reads back the same if its numbers are below 2^62, as those of any stream that fits in memory are. With any one bit flipped, or several in the same byte, it's refused.

Those proofs use a plain model of the format, in model/, which shares no code with the package. Every call of `pack_some`, `finish_some` and `unpack_some` is proved to agree with it. So these hold too:
- The encoder resets exactly as "When it starts afresh" says.
- An unmarked stream takes at most 5/4 of its design's size, plus a 600th, plus 8 bytes. Marking adds at most a byte to that limit for each change of color. No stream takes more than 27/16 of its design's size, plus 6 bytes.
- The checksum is the CRC-32 that Stet's standard library defines. An encoder isn't finished until it has written all four bytes, nor a decoder until it has read them and they match.
- The decoder refuses exactly the codes that format.stet calls impossible. After `impossible_code`, `wrong_checksum` or `too_short`, it refuses all further input, and `finish` fails.
- `unpack_some` never consumes a byte past the stream's end.
- A `_some` call leaves your output alone past the bytes that it says it wrote, even while it skips to a resumed position.
- A decoder always gives the bookmark of the last reset that it has consumed, or else the one that it started from, and that's never ahead of the next byte that it will write. `bookmarks` lists them all in order, or fails as unpacking does.
- `Decoder.resume` fails exactly when the position is before the bookmark's.

These are proved without the model:
- No input, however damaged, and no forged bookmark makes the encoder or the decoder index out of range or overflow.
- They have only four panics: for an empty buffer given to `push` or the encoder's `finish`, for input after an encoder's stream has ended, for going on after your closure has failed, and for a position or an offset of 2^63, which no real stream reaches.
- A `_some` call stops only when its input runs out, its output is full, or the stream ends or is damaged.
- Every call comes to an end, with any size of buffer, and `unpack` never returns more than `max_size` bytes.
- A bookmark is stored in the form above, and no bytes but that form are read as one.
- A step that's written as bytes reads back the same.
- When `take_up`, `sew_colors` or `check_or_forget` reports damage, it leaves no bookmark stored.

The compiler checks that an encoder or a decoder never allocates, unless your closure does. Nor does storing or reading a bookmark, or `sew_colors`, unless your machine does.

### Where the proofs stop
- A bookmark has to come from the very bytes that you resume, damaged or not. One that was taken after damage can deliver wrong stitches even from a clean copy. Damage that comes later, before a bookmark's offset, isn't seen by a decoder that resumes there.
- If you use `unpack_some`, check that no bytes are left over, or offer them to it again. Otherwise `finish` succeeds despite extra bytes, and very rarely despite a flipped bit.
- Damage to more than one byte can, very rarely, leave a stream that looks sound.
- What `push` and `finish` hand to a closure is proved for one that collects the bytes. If your closure itself fails with `Damaged`, that says nothing about the stream.
- The rules on results are about calls that return. They don't cover a panic, or `pack`, `unpack` or `bookmarks` running out of memory.
- Apart from the empty buffer's, it isn't proved that each panic comes only for the reason given.
- It isn't proved that the model matches format.stet and this page. The tests compare the package with a second version of the format, and with streams that were worked by hand.

## What's only tested
- Each coder's state and its own calls fit in 4,096 bytes together, and the sizes under "Memory" hold. test/memory.sh checks both tables against the compiler's limits for both processors, with all of a coder's calls and with each alone. Other mixes of them were weighed by hand. Nothing has been run on ARM.
- No function in controller/ takes the room of a second decoder. test/one_decoder.sh weighs each with and without other callers.
- A stream can't be continued after your closure has failed.
- Blank memory isn't read as a bookmark.
- How far apart bookmarks are, and how close.
- Each marked color has the codes that it would have alone. The model starts afresh at each, but that isn't stated as a claim.
- The controllers above sew the right stitches, also from a clean copy after damage, and `sew_colors` misses no change of color. Those tests draw designs, damage and power cuts. test/readme.sh runs this page's programs, and checks that the files it shows are the ones that are tested.
- How well designs pack, and how soon a new pattern recovers from an old one.
- The speed. test/large.stet takes 30 MB each of stitches, noise and three extreme inputs there and back, lists their bookmarks and resumes them, against the clock. So it does with marked colors, for stitches, noise and two extremes of their own.

The tests also compare both directions, marked colors, bookmarks and resuming with a slow, plain version (plain.tests), on generated inputs, cuts and damage, including inputs that reach the longest phrase.
