# Controllers
The folder controller/ has code for a machine that checks a stream, takes up a design after a power cut, or sews a color again. This page shows that code. [Streams, bookmarks and marked colors](streams.md) explains the calls that it makes, and [Memory](memory.md) says how much stack it takes.

## Copying them into your project
The controllers aren't part of what `stet add` installs, so copy them. Take the .stet files in controller/ and controller/entries/, and leave the .tests files, which need this project's own test helpers. Then change each `import stitchpack` to `import local/stitchpack`, or to whatever name you added the package by. The copy won't build until you do. From the top of your project, these commands do both:

    mkdir -p src/controller/entries
    cp PATH/TO/stitchpack/controller/*.stet src/controller
    cp PATH/TO/stitchpack/controller/entries/*.stet src/controller/entries
    sed -i.old 's|^import stitchpack|import local/stitchpack|' src/controller/*.stet src/controller/*/*.stet
    rm src/controller/*.old src/controller/*/*.old

The files on this page are shown with that change made, and its two programs go in src/main.stet. Your firmware has to provide the port below, and keep a `Flash` where it survives a power cut. It doesn't need bench.stet, which is only for trying things out, or proved.stet, which only states a rule.

## The machine
The controllers reach the machine through a port:

```stet file=controller/machine.stet
// Your firmware provides this. It returns false if the power is failing or the bytes can't be sent.
pub port Machine {
  sews(bytes: [u8]) -> Bool
}

pub data Stopped {}

pub fn sew(bytes: [u8]) fails Stopped {
  if not Machine.sews(bytes) { fail Stopped {} }
}
```

## Checking a stream before you sew it
**Stitches are delivered as they arrive, before the checksum is known.** So a controller that sews as it unpacks may have sewn wrong stitches by the time it gets the error. To avoid that, store the stream and unpack it twice, throwing the stitches away the first time:

```stet file=controller/checking.stet
import local/stitchpack { Damaged, Decoder }
import ./machine { Stopped, sew }

// Fails unless the whole stream is sound. Being `inline` saves `check_and_sew` a frame.
pub inline fn check(edit decoder: Decoder, stream: [u8], edit buffer: [u8]) fails Damaged {
  decoder = Decoder()
  decoder.push(stream, edit buffer, _ => {})
  decoder.finish()
}

pub fn check_and_sew(edit decoder: Decoder, stream: [u8], edit buffer: [u8])
    fails Damaged | Stopped {
  check(edit decoder, stream, edit buffer)

  decoder = Decoder()
  decoder.push(stream, edit buffer, sew)
  decoder.finish()
}
```

**Make one decoder, at the entry point that your firmware calls, and lend it to everything else.** A decoder can take its room for as long as its function runs, even before it's made. So if a function and something that it calls each make one, they may take the room of two. The functions on this page start afresh with the one that they're lent, so you can call them from anywhere:

```stet file=controller/entries/checking.stet
import local/stitchpack { Damaged, Decoder }
import ../checking { check, check_and_sew }
import ../machine { Stopped }

export fn on_download(stream: [u8], edit buffer: [u8]) fails Damaged {
  var decoder = Decoder()
  check(edit decoder, stream, edit buffer)
}

export fn on_start(stream: [u8], edit buffer: [u8]) fails Damaged | Stopped {
  var decoder = Decoder()
  check_and_sew(edit decoder, stream, edit buffer)
}
```

This controller fits in four kilobytes, and either pass can take the stream in pieces. Give the check every byte that you stored. Damage can, very rarely, look like an earlier end with a right checksum, and then only the bytes that are left over show it. `push` reports those, but `unpack_some` leaves them to you.

## Taking up a design part way
This controller stores [bookmarks](streams.md#bookmarks) as it sews, loses power, and resumes ten steps back. That's before its newest bookmark, which is why it keeps two. If unpacking fails, it forgets them. It sews only whole steps, so half a step at a design's end isn't sewn, and the same goes for `sew_colors`.

```stet file=controller/flash.stet
import local/stitchpack { Bookmark, Damaged, bookmark_size }

const blank = [u8(0xff); bookmark_size]

// The two newest bookmarks take turns in the recent slots. The color's slot has the one at the
// current color's start, if you keep that.
const first_recent_slot = 0
const second_recent_slot = 1
const color_slot = 2
const slot_count = 3

// What survives a power cut. Blank it before each new design.
pub data Flash {
  // Lower this to go back, but never below 0.
  steps_sewn: Int = 0,
  slots: [[u8; bookmark_size]; slot_count] = [blank; slot_count],
}

// Returns the last bookmark at or before the position. A slot may be blank, or half written.
pub fn Flash.bookmark_for(self, position: Int) -> Bookmark {
  var best = Bookmark.start()
  for slot in @slots {
    bookmark = Bookmark.from_bytes(slot) catch _ { continue }
    if bookmark.offset > best.offset and bookmark.position <= position { best = bookmark }
  }

  best
}

// Writes a bookmark only if it's new, and then over the older of the two recent ones.
pub fn Flash.store(edit self, bookmark: Bookmark) {
  newest = @bookmark_for(Int.max_value())
  if bookmark.offset <= newest.offset { return }

  is_first_newer = @slots[first_recent_slot] == newest.to_bytes()
  @slots[if is_first_newer { second_recent_slot } else { first_recent_slot }] = bookmark.to_bytes()
}

pub fn Flash.forget(edit self) { @slots = [blank; slot_count] }

// Lends itself to some work that unpacks, and forgets its bookmarks if that finds damage. One that
// was taken after the damage would spoil every later try, even from a clean copy.
pub inline fn Flash.forget_on_damage<E>(edit self, work: fn(edit Flash) fails E | Damaged)
    fails E | Damaged {
  work(edit self) catch Damaged(damage) {
    @forget()
    fail damage
  }
}

pub fn Flash.color(self) -> Bookmark? {
  Bookmark.from_bytes(@slots[color_slot]) catch _ { none }
}

// The recent slots only ever hold bookmarks from within the color that's kept.
pub fn Flash.start_color(edit self, bookmark: Bookmark) {
  @forget()
  @slots[color_slot] = bookmark.to_bytes()
}
```

```stet file=controller/gathering.stet
// What `take_up` and `sew_colors` share to gather a step, since a decoder may stop within one.
//
// Each keeps its own loop and variables. Sharing those as well, in a record or behind a closure,
// takes up to 80 bytes more of the stack.

import local/stitchpack { Bookmark, Damaged, Decoder }

// A real controller would ask for the stream from the bookmark's offset on, and read it as it came.
// A copy that was cut short may have nothing there, and then the decoder's `finish` fails.
internal inline fn first_offset(stream: [u8], bookmark: Bookmark) -> Int {
  min(bookmark.offset, stream.size)
}

// Unpacks into the part of a step that's missing, and moves `offset` on. Returns how many bytes it
// wrote, which may be 0, or none once the stream has no more to give.
internal inline fn gather(
  edit decoder: Decoder,
  stream: [u8],
  edit offset: Int,
  edit missing: [u8],
) -> Size? fails Damaged {
  progress = decoder.unpack_some(stream[offset..], edit missing)
  if progress.consumed == 0 and progress.written == 0 { return none }
  offset += progress.consumed
  progress.written
}
```

```stet file=controller/taking_up.stet
import local/stitchpack { BookmarkError, Damaged, Decoder }
import local/stitchpack/stitch { step_size }
import ./flash { Flash }
import ./gathering { first_offset, gather }
import ./machine { Stopped, sew }

// After a thread break or a power cut, it sews this many steps again, so as to leave no gap.
pub const overlap_steps = 10

// Sews to the design's end, from `overlap_steps` before where it stopped.
pub fn take_up(edit decoder: Decoder, stream: [u8], edit flash: Flash)
    fails BookmarkError | Damaged | Stopped {
  claim if fails Damaged(_) { flash.slots == Flash {}.slots }

  flash.steps_sewn = max(flash.steps_sewn - overlap_steps, 0)
  position = flash.steps_sewn * step_size
  bookmark = flash.bookmark_for(position)
  decoder = Decoder.resume(bookmark, position)
  var offset = first_offset(stream, bookmark), step = [u8(0); step_size], filled = 0
  flash.forget_on_damage((edit kept) => {
    loop {
      filled += gather(edit decoder, stream, edit offset, edit step[filled..]) else break
      kept.store(decoder.bookmark())
      if filled == step_size {
        sew(step)
        kept.steps_sewn += 1
        filled = 0
      }
    }

    decoder.finish()
  })
}
```

To try it, controller/bench.stet has a stand-in for the machine:

```stet
import local/stitchpack { Decoder, pack }
import local/stitchpack/stitch { step_size }
import ./controller/bench { Bench }
import ./controller/flash { Flash }
import ./controller/machine { Machine, Stopped }
import ./controller/taking_up { overlap_steps, take_up }

fn main() {
  design = [u8(0x28), 0x03, 0xd8, 0x03].repeat(500_000)
  stream = pack(design)

  // The power fails just after the bookmark at 1,426,178.
  var decoder = Decoder(), flash = Flash {}, bench = Bench { power: 1_426_186 }
  with Machine = edit bench { take_up(edit decoder, stream, edit flash) catch Stopped(_) {} }

  position = (flash.steps_sewn - overlap_steps) * step_size
  bookmark = flash.bookmark_for(position)
  Console.print("{bookmark.position} at {bookmark.offset}")  // 713089 at 5090

  bench = Bench {}
  with Machine = edit bench { take_up(edit decoder, stream, edit flash) }
  Console.print("{bench.sewn == design[position..]}")  // true
}
```

**The hoop's place, the needle and the color are the controller's to remember.** A bookmark has none of them, and moves are relative. So keep them for the step that you'll go back to, and restore them before you sew.

### After an error
**When unpacking ends in an error, forget all of that design's stored bookmarks,** and use the stream's start next time. One that was taken after the damage reads back like any other, but has the wrong position or checksum. Resuming from it would sew wrong stitches and fail every time, even from a clean copy. A power cut or a failed send forgets nothing. The count of steps may include wrong ones too, so have the operator choose where to go on.

A check is unpacking too, since an earlier try may have stored bookmarks from the copy that it refuses. So a controller that stores bookmarks makes all of its checks like this:

```stet file=controller/checking_first.stet
import local/stitchpack { BookmarkError, Damaged, Decoder }
import ./checking { check }
import ./flash { Flash }
import ./machine { Stopped }
import ./taking_up { take_up }

pub fn check_or_forget(edit decoder: Decoder, stream: [u8], edit buffer: [u8], edit flash: Flash)
    fails Damaged {
  claim if fails { flash.slots == Flash {}.slots } else { flash == old flash }

  flash.forget_on_damage((edit _flash) => check(edit decoder, stream, edit buffer))
}

pub fn check_and_take_up(edit decoder: Decoder, stream: [u8], edit buffer: [u8], edit flash: Flash)
    fails BookmarkError | Damaged | Stopped {
  check_or_forget(edit decoder, stream, edit buffer, edit flash)
  take_up(edit decoder, stream, edit flash)
}
```

**If the power fails before the error shows, only checking the stream first keeps wrong stitches out.** The controller then still has the bad bookmark, and even a clean copy sews wrong stitches from it, until that try fails in its turn. So check each copy before you sew any of it. Checking a later copy says nothing about the bookmarks that an unchecked one left.

## Sewing a color again
This controller is for a stream with [marked colors](streams.md#marking-colors). It keeps the current color's bookmark as it sews, with one decoder and no heap, and misses no change of color. Use it in place of `take_up`, for the whole design. It sews from `flash.steps_sewn`, so lower that first to go back. **The count mustn't go below 0,** or it will no longer match what has been sewn. To go back before the color that it has kept, it has to read the stream from its start.

```stet file=controller/colors.stet
import local/stitchpack { Bookmark, BookmarkError, Damaged, Decoder }
import local/stitchpack/stitch { Step, step_size }
import ./flash { Flash }
import ./gathering { first_offset, gather }
import ./machine { Stopped, sew }

// Sews a marked stream from `flash.steps_sewn` to its end, and keeps the color's bookmark.
// Unlike `take_up`, it has no overlap, so that a color can be sewn again from its very start.
pub fn sew_colors(edit decoder: Decoder, stream: [u8], edit flash: Flash)
    fails BookmarkError | Damaged | Stopped {
  claim if fails Damaged(_) { flash.slots == Flash {}.slots }

  position = flash.steps_sewn * step_size
  if not (flash.color() is some(color) and color.position <= position) {
    flash.start_color(Bookmark.start())
  }

  // It looks at every step from the bookmark on, since the decoder's own skipping could pass a
  // change of color. The ratio adds bookmarks too, and those may fall within a step.
  var bookmark = flash.bookmark_for(position), at = bookmark.position.round_up(step_size)
  decoder = Decoder.resume(bookmark, at)
  var offset = first_offset(stream, bookmark), step = [u8(0); step_size], filled = 0
  flash.forget_on_damage((edit kept) => {
    loop {
      // Ask between a step's two bytes. Before them, the decoder may not have reached the step's
      // bookmark, and after them it may have reached the next one.
      filled += gather(edit decoder, stream, edit offset, edit step[filled..filled + 1]) else break
      if filled == 1 { bookmark = decoder.bookmark() }
      if filled < step_size { continue }

      if step == Step.next_color.to_bytes() and bookmark.position == at {
        kept.start_color(bookmark)
      } else {
        kept.store(bookmark)
      }

      if at >= position {
        sew(step)
        kept.steps_sewn += 1
      }

      at += step_size
      filled = 0
    }

    decoder.finish()
    if at < position { fail Damaged.too_short(at + filled) }
  })
}
```

```stet
import local/stitchpack { Bookmark, Decoder, bookmarks, pack }
import local/stitchpack/stitch { Step, step_size }
import ./controller/bench { Bench }
import ./controller/colors { sew_colors }
import ./controller/flash { Flash }
import ./controller/machine { Machine, Stopped }

fn main() {
  // Three colors of zigzag, of which the second is long enough for a bookmark of its own.
  zigzag = [u8(0x28), 0x03, 0xd8, 0x03]
  var design = zigzag.repeat(1000)
  for count in [200_000, 1000] {
    design.extend(Step.next_color.to_bytes())
    design.extend(zigzag.repeat(count))
  }

  stream = pack(design, marked_colors: true)
  found = bookmarks(stream)
  Console.print("{found.map(bookmark => bookmark.position)}")  // [0, 4000, 716898, 804002]

  // It stops late in the second color, and sews that color again.
  var decoder = Decoder(), flash = Flash {}, bench = Bench { power: 800_000 }
  with Machine = edit bench { sew_colors(edit decoder, stream, edit flash) catch Stopped(_) {} }

  color = flash.color() else Bookmark.start()
  Console.print("{color.position} at {color.offset}")  // 4000 at 201

  flash.steps_sewn = color.position / step_size
  bench = Bench {}
  with Machine = edit bench { sew_colors(edit decoder, stream, edit flash) }
  Console.print("{bench.sewn == design[4000..]}")  // true
}
```
