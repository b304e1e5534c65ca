# Memory
A coder's state and the stack of its own calls fit in 4,096 bytes together, on both x86-64 and 64-bit ARM. That leaves out your own functions' frames, your buffers, the bookmarks that you keep, the code, and the checksum's 8 KB of tables, which never change.

Each size here is in bytes, and each stack is the compiler's limit for any path, with a closure that sends the bytes on and may fail. The compiler lays out the calls by which of them you use, so the rows for only some give the worst case.

| | State | Its calls on x86-64 | Left for you | Its calls on ARM | Left for you |
|-|-|-|-|-|-|
| Encoder, with all its calls in use | 3,456 | 528 | 112 | 528 | 112 |
| Encoder, with only some | 3,456 | 560 | 80 | 560 | 80 |
| Decoder, with all its calls in use | 3,512 | 448 | 136 | 480 | 104 |
| Decoder, with only some | 3,512 | 448 | 136 | 512 | 72 |

These are the limits for whole controllers, with the coder's state and their own frames. Those in controller/entries/ only make a decoder and call [the controllers](controllers.md). Other callers can shift a limit, so weigh your own.

| Controller | x86-64 | ARM |
|-|-|-|
| controller/entries/checking.stet: `check_and_sew` and `check` | 4,016 | 3,984 |
| controller/entries/taking_up.stet: `take_up` | 4,032 | 4,048 |
| controller/entries/checking_first.stet: `check_and_take_up`, `check_or_forget` and `take_up` | 4,160 | 4,144 |
| controller/entries/colors.stet: `sew_colors` | 4,080 | 4,096 |
| test/memory/controllers/streaming.stet: a whole stream either way, with no helper | 4,048 | 4,048 |
| test/memory/controllers/resuming.stet: resuming by `push`, and storing bookmarks | 4,064 | 4,128 |
| test/memory/controllers/stepping.stet: the same by `unpack_some` | 4,000 | 4,064 |
| test/memory/controllers/helped_decoder.stet: a decoder that's fed through one helper | 4,320 | 4,432 |
| test/memory/controllers/helped_encoder.stet: an encoder with two helpers | 4,464 | 4,544 |

So even small helpers cost about 270 to 500 bytes, over streaming with none. These are the last two:

```stet file=test/memory/controllers/helped_decoder.stet
import local/stitchpack { Damaged, Decoder }
import /controller/machine { Stopped, sew }

fn feed(edit decoder: Decoder, bytes: [u8], edit buffer: [u8]) {
  for piece in bytes.chunks(16) { decoder.push(piece, edit buffer, sew) }
}

export fn run(a: [u8], b: [u8], edit buffer: [u8]) fails Stopped | Damaged {
  var decoder = Decoder()
  feed(edit decoder, a, edit buffer)
  feed(edit decoder, b, edit buffer)
  decoder.finish()
}
```

```stet file=test/memory/controllers/helped_encoder.stet
import local/stitchpack { Encoder }
import local/stitchpack/stitch { Step }
import /controller/machine { Stopped, sew }

fn put(edit encoder: Encoder, bytes: [u8], edit buffer: [u8]) {
  encoder.push(bytes, edit buffer, sew)
}

fn put_color(edit encoder: Encoder, color: [u8], edit buffer: [u8]) {
  put(edit encoder, Step.trim.to_bytes(), edit buffer)
  put(edit encoder, Step.next_color.to_bytes(), edit buffer)
  for piece in color.chunks(16) { put(edit encoder, piece, edit buffer) }
}

export fn run(a: [u8], b: [u8], edit buffer: [u8]) fails Stopped {
  var encoder = Encoder(marked_colors: true)
  put_color(edit encoder, a, edit buffer)
  put_color(edit encoder, b, edit buffer)
  encoder.finish(edit buffer, sew)
}
```

## Weighing your own controller
Mark its entry points `export fn`, and build it as a C library for your processor, which is `x86_64-linux-gnu` or `aarch64-linux-gnu`. Any machine can build for either, since nothing is run. The header then has the limit for its deepest call. This weighs [your copy](controllers.md#copying-them-into-your-project) of `take_up`:

    stet build --lib c --target aarch64-linux-gnu src/controller/entries/taking_up.stet -o tmp/weighed
    grep 'define.*own_stack' tmp/weighed/taking_up.h

That counts a coder that's in a local variable, so add the state of one that you keep elsewhere. Add whatever isn't written in Stet too: the C that calls it, your ports' operations, the C library and any interrupt handler. Weigh it again after each change, and for the build that you ship, use `stet release` in place of `stet build`.
