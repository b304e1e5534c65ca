# Notes

## Open questions
- Should a stream carry a checksum? SPEC.md asks only that an early end and an impossible code are reported, so there is none. A flipped bit that turns one possible code into another gives wrong stitches and no error. That's the usual result: in one made-up design, 83% of single flipped bits did so.
- Should a stream be able to go on after the caller's closure fails? We take it that it needn't, and trying to panics, since the bytes that were lost would leave wrong stitches and no error. It could be an error instead, which every caller of `push` and `finish` would then have to handle.
- Do the four kilobytes include the caller's input and output buffers? We take it that they don't, that they do include the stack of the package's own calls, and that a kilobyte is 1,024 bytes. A buffer can be as small as one byte.

## Rules that must always hold
1. Whatever I pack comes back exactly, across width changes and resets.
2. I get the same packed bytes however I cut the input, and however small my output buffer is.
3. A stream that ends early or uses an impossible code is reported as an error, and never passes for a whole design.
4. No input, however damaged, crashes or hangs my controller.
5. The encoder and the decoder each work in 4,096 bytes, stack included, and never use the heap.
6. When the ratio slips, the encoder starts afresh, and an old pattern never spoils the packing of a new one for long.
7. Tens of megabytes take seconds at most.

## Other rules
- An empty design packs to two bytes. An empty stream is one that ended early.
- Everything before an impossible code is delivered first, however the stream is cut, and then the error follows. An error's offset is that of the byte in which the code ends.
- `unpack_some` never reads past the end of the stream, so other data can follow it. Offering it more bytes after that is the error `trailing_bytes`, which `push` and `unpack` always report.
- A `_some` call changes no byte of the output past those that it says it wrote.
- The padding bits in a stream's last byte are written as zeros, and ignored when they're read.
- An empty piece is harmless, even after the stream has ended.
- An encoder or a decoder handles one stream. If the caller's closure fails, that stream can't be continued: `is_finished` stays false, and any other call panics.
