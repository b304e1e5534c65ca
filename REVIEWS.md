# Reviews

## 2027-01-07, at 0b5e305
One bug, in the limit on memory. No wrong byte, wrong error, panic or hang was found.

### What was tried
- 25,417 generated designs went through the built `_some` calls, marked and not, in pieces and buffers of 0 to 5,000 bytes. They had changes of color at odd and even positions, in a row, and around width changes, resets and the longest phrase. Each stream was also flipped, cut short and doubled, and resumed from its bookmarks, up to a position past the end. Bytes, errors and last bookmarks all matched a coder written in Python for this review.
- The ticket's cases 1 and 4 to 7, marked. README's four examples, in a project that added the package. Its `take_up` through some 4,300 power cuts with spoiled slots, marked and not.
- 30 MB each of six inputs, marked and not, down to pieces and buffers of one byte. The one crafted to have a single hash packed in 6 to 8 s, and the others in 3 s at most.
- About 30 small callers were weighed as test/memory.sh does, and half of them run on a painted stack.

### Bug: a caller that pushes from a helper function takes more than 4,096 bytes
**Input.** This caller, with `send` from test/memory/line.stet, built by `stet build --lib c` on x86-64. `a` and `b` are the first 300 bytes and the rest of the stream for `28 03 d8 03` 10,000 times, and the buffer has 64 bytes.

```stet
import stitchpack { Damaged, Decoder }
import ./line { Jammed, send }

fn feed(edit decoder: Decoder, bytes: [u8], edit buffer: [u8]) {
  for piece in bytes.chunks(16) { decoder.push(piece, edit buffer, send) }
}

export fn run(a: [u8], b: [u8], edit buffer: [u8]) fails Jammed | Damaged {
  var decoder = Decoder()
  feed(edit decoder, a, edit buffer)
  feed(edit decoder, b, edit buffer)
  decoder.finish()
}
```

So does this one, with `28 03 d8 03` 10,000 times as both `a` and `b`:

```stet
import stitchpack { Encoder }
import stitchpack/stitch { Step }
import ./line { Jammed, send }

fn put(edit encoder: Encoder, bytes: [u8], edit buffer: [u8]) {
  encoder.push(bytes, edit buffer, send)
}

fn put_color(edit encoder: Encoder, color: [u8], edit buffer: [u8]) {
  put(edit encoder, Step.trim.to_bytes(), edit buffer)
  put(edit encoder, Step.next_color.to_bytes(), edit buffer)
  for piece in color.chunks(16) { put(edit encoder, piece, edit buffer) }
}

export fn run(a: [u8], b: [u8], edit buffer: [u8]) fails Jammed {
  var encoder = Encoder(marked_colors: true)
  put_color(edit encoder, a, edit buffer)
  put_color(edit encoder, b, edit buffer)
  encoder.finish(edit buffer, send)
}
```

**Right answer.** At most 4,096 bytes. NOTES.md's rule 5 says "stack included", and leaves out only buffers, bookmarks, code and tables. These callers keep no data of their own, and nothing says that `push` has to be called from the function that holds the coder. A controller with just that much room would overrun its stack with no warning.

**What it did.** The limit is `own_stack` in the header, which test/memory.sh reads. The use is the most that a run wrote on a painted stack, at any alignment. Both count the helpers' frames.

| Caller | Limit | Use |
|-|-|-|
| The decoder above | 4,320 | **4,304** |
| The encoder above | 4,464 | **4,368** |
| A decoder that pushes `a` and `b` with no helper | 4,016 | 4,000 |
| An encoder that pushes `a`, a change of color and `b` with no helper | **4,144** | 4,056 |

The last row would fail test/memory.sh too, though no run was seen to go over. The bug is older than marked colors: at 20c5b96, unmarked, the encoder above has a limit of 4,272 and uses 4,144.

### For the owner to decide
- **A bookmark that's taken after damage spoils a clean copy too.** Pack Z 1,000 times, `80 03` and Z 1,000 times, marked, where Z is `28 03 d8 03`. Flip the lowest bit of byte 109, as a noisy line might. The decoder then gives the bookmark (3517, 201) for (4000, 201), and it's stored and read back with no error. Resuming the clean stream from it at position 5,000 delivers 2,519 bytes with x and y swapped, and only then fails with `wrong_checksum`. README warns of a bookmark "from another stream", but also says that you can ask for one after an error, and `take_up` stores them before the checksum is known. Should it say to discard them after `wrong_checksum`? Wrong stitches can also be sewn before that error without any bookmark, as README says.
- **A resumed decoder can't see damage before its bookmark.** With the same flipped bit and the good bookmark, it delivers the right stitches and finishes. That's harmless to the sewing, but README and NOTES.md say that it checks "the whole stream's checksum", which could be taken to mean that the stored stream is sound.
- **README's way to find a color's bookmark doesn't fit in four kilobytes while sewing.** It says to keep that bookmark, and its `starts_color` makes a decoder of its own. A controller that calls it as it unpacks has a limit of 7,552 bytes. The other way that it offers, listing them beforehand, uses the heap.
