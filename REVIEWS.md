# Reviews

## 2027-01-07, at 0b5e305
One bug, in the limit on memory. No wrong byte, wrong error, panic or hang was found.

### What was tried
- 25,417 generated designs went through the built `_some` calls, marked and not, in pieces and buffers of 0 to 5,000 bytes. They had changes of color at odd and even positions, in a row, and around width changes, resets and the longest phrase. Each stream was also flipped, cut short and doubled, and resumed from its bookmarks, up to a position past the end. Bytes, errors and last bookmarks all matched a coder written in Python for this review.
- The ticket's cases 1 and 4 to 7, marked. README's four examples, in a project that added the package. Its `take_up` through some 4,300 power cuts with spoiled slots, marked and not.
- 30 MB each of six inputs, marked and not, down to pieces and buffers of one byte. The one crafted to have a single hash packed in 6 to 8 s, and the others in 3 s at most.
- About 30 small callers were weighed as test/memory.sh does, and half of them run on a painted stack.

### Bug: a caller that pushes from a helper function takes more than 4,096 bytes
**Input.** This caller, with `send` from test/memory/line.stet, built by `stet build --lib c` on x86-64. `a` and `b` are the first 300 bytes and the rest of the stream for `28 03 d8 03` 10,000 times, and the buffer has 64 bytes.

```stet
import stitchpack { Damaged, Decoder }
import ./line { Jammed, send }

fn feed(edit decoder: Decoder, bytes: [u8], edit buffer: [u8]) {
  for piece in bytes.chunks(16) { decoder.push(piece, edit buffer, send) }
}

export fn run(a: [u8], b: [u8], edit buffer: [u8]) fails Jammed | Damaged {
  var decoder = Decoder()
  feed(edit decoder, a, edit buffer)
  feed(edit decoder, b, edit buffer)
  decoder.finish()
}
```

So does this one, with `28 03 d8 03` 10,000 times as both `a` and `b`:

```stet
import stitchpack { Encoder }
import stitchpack/stitch { Step }
import ./line { Jammed, send }

fn put(edit encoder: Encoder, bytes: [u8], edit buffer: [u8]) {
  encoder.push(bytes, edit buffer, send)
}

fn put_color(edit encoder: Encoder, color: [u8], edit buffer: [u8]) {
  put(edit encoder, Step.trim.to_bytes(), edit buffer)
  put(edit encoder, Step.next_color.to_bytes(), edit buffer)
  for piece in color.chunks(16) { put(edit encoder, piece, edit buffer) }
}

export fn run(a: [u8], b: [u8], edit buffer: [u8]) fails Jammed {
  var encoder = Encoder(marked_colors: true)
  put_color(edit encoder, a, edit buffer)
  put_color(edit encoder, b, edit buffer)
  encoder.finish(edit buffer, send)
}
```

**Right answer.** At most 4,096 bytes. NOTES.md's rule 5 says "stack included", and leaves out only buffers, bookmarks, code and tables. These callers keep no data of their own, and nothing says that `push` has to be called from the function that holds the coder. A controller with just that much room would overrun its stack with no warning.

**What it did.** The limit is `own_stack` in the header, which test/memory.sh reads. The use is the most that a run wrote on a painted stack, at any alignment. Both count the helpers' frames.

| Caller | Limit | Use |
|-|-|-|
| The decoder above | 4,320 | **4,304** |
| The encoder above | 4,464 | **4,368** |
| A decoder that pushes `a` and `b` with no helper | 4,016 | 4,000 |
| An encoder that pushes `a`, a change of color and `b` with no helper | **4,144** | 4,056 |

The last row would fail test/memory.sh too, though no run was seen to go over. The bug is older than marked colors: at 20c5b96, unmarked, the encoder above has a limit of 4,272 and uses 4,144.

### For the owner to decide
- **A bookmark that's taken after damage spoils a clean copy too.** Pack Z 1,000 times, `80 03` and Z 1,000 times, marked, where Z is `28 03 d8 03`. Flip the lowest bit of byte 109, as a noisy line might. The decoder then gives the bookmark (3517, 201) for (4000, 201), and it's stored and read back with no error. Resuming the clean stream from it at position 5,000 delivers 2,519 bytes with x and y swapped, and only then fails with `wrong_checksum`. README warns of a bookmark "from another stream", but also says that you can ask for one after an error, and `take_up` stores them before the checksum is known. Should it say to discard them after `wrong_checksum`? Wrong stitches can also be sewn before that error without any bookmark, as README says.
- **A resumed decoder can't see damage before its bookmark.** With the same flipped bit and the good bookmark, it delivers the right stitches and finishes. That's harmless to the sewing, but README and NOTES.md say that it checks "the whole stream's checksum", which could be taken to mean that the stored stream is sound.
- **README's way to find a color's bookmark doesn't fit in four kilobytes while sewing.** It says to keep that bookmark, and its `starts_color` makes a decoder of its own. A controller that calls it as it unpacks has a limit of 7,552 bytes. The other way that it offers, listing them beforehand, uses the heap.

## 2027-01-07, second review, at 657c548
One more bug in the limit on memory, and a far larger overrun. The code hasn't changed since the review above, so its bug and its questions still stand. No wrong byte, wrong error, unexpected panic or hang was found.

### What was tried
- 37,514 streams that this encoder wouldn't write: resets anywhere and in a row, any possible code, entries that are too long, and padding that isn't zero. Some were cut, doubled, or had bytes lost or added. They were listed, unpacked at the edge of `max_size`, and resumed 150,056 times, half of those from forged bookmarks with other bits or with counts up to 2^62 - 1. All matched a decoder written in Python for this review.
- The JavaScript and Wasm builds, which gave the same answers for 6,000 of those calls and 1,000 designs. `stet prove deps` in a project that added the package, and `stet release --no-tests`, which both pass.
- A marked design of 5 GB, packed, listed and resumed past position 2^32, in 26 s. Five 30 MB inputs with a single hash, marked, in single steps with a one-byte buffer, took 7.5 s at most. A 30 MB stream of nothing but resets took under 1 s.
- README's limits on size and spacing, on 1,500 mixed designs, marked and not. In 1,500 pairs of patterns, the old one cost the new one at most 3,852 bytes.
- Copying an encoder part way, finishing twice, resuming after a failed send, each call after a failed send, and all 65,536 pairs of bytes as steps.
- About 20 more callers were weighed. Replacing a decoder by `Decoder.resume`, keeping one in a record and checking in pieces all fit.

### Bug: README's `check_and_sew` takes 7,568 bytes if `check` is called from anywhere else too
**Input.** README's `check` and `check_and_sew`, word for word, in a controller that also checks a design when it's downloaded. `send` is from test/memory/line.stet, and it's built for x86-64 by `stet build --lib c` or `stet release --lib c`. Call `run` alone, with the 679-byte stream for `28 03 d8 03` 10,000 times and a buffer of 64 bytes.

```stet
import local/stitchpack { Damaged, Decoder }
import ./line { Jammed, send }

// README's `check` and `check_and_sew` go here.

fn sew(bytes: [u8]) { send(bytes) }

export fn run(stream: [u8], edit buffer: [u8]) fails Damaged | Jammed {
  check_and_sew(stream, edit buffer)
}

export fn on_download(stream: [u8], edit buffer: [u8]) fails Damaged { check(stream, edit buffer) }
```

**Right answer.** At most 4,096 bytes. README says of these two functions "That still fits in four kilobytes", with no condition, and test/memory/checking.stet says that the two decoders "mustn't take room at once". Only one is ever in use, and `run` never calls `on_download`. A controller with four kilobytes would overrun its stack by about 3,500 bytes, with no warning, because of a line that was added elsewhere.

**What it did.** The limit and the use are measured as in the review above.

| Caller | Limit | Use |
|-|-|-|
| `run`, without the line for `on_download` | 4,016 | 3,984 |
| The same `run`, with that line | 7,632 | **7,568** |
| `check` and then README's `take_up`, each with no other caller | 4,096 | 4,064 |
| The same, if another export calls `take_up` without a check | 7,728 | **7,696** |

In the last two rows, `take_up` gives each step to `send`. test/memory.sh passes, as its caller is like the first row.

### For the owner to decide
- **Does the limit have to hold on 64-bit ARM?** README's figures are for x86-64, but NOTES.md's rule 5 names no processor. With `--target aarch64-linux-gnu`, the project's own test/memory/resuming.stet has a limit of 4,128 bytes, so test/memory.sh would fail on such a machine. Its other five callers fit. That build couldn't be run here, so no overrun was seen.
