# Notes

## Open questions
None.

## Rules that must always hold
1. Whatever I pack comes back exactly, across width changes and resets.
2. I get the same packed bytes however I cut the input, and however small my output buffer is.
3. A stream that ends early or uses an impossible code is reported as an error, and never passes for a whole design.
4. No input, however damaged, crashes or hangs my controller.
5. The encoder and the decoder each work in 4,096 bytes, stack included, and never use the heap. That leaves out my buffers, the code and any table that never changes.
6. When the ratio slips, the encoder starts afresh, and an old pattern never spoils the packing of a new one for long.
7. Tens of megabytes take seconds at most.
8. If any one bit of a packed stream is flipped, unpacking all of it ends in an error, however it's cut.

## Other rules
- A stream ends with four bytes, lowest first: the CRC-32 of all the bytes before them. An encoder isn't finished until it has written all four, nor a decoder until it has read them and they match.
- A stream with fewer than four of those bytes has ended early, whatever they are. So has an empty stream, and one that was packed before there were checksums.
- An empty design packs to six bytes.
- Everything before an impossible code is delivered first, however the stream is cut, and then the error follows. An error's offset is that of the byte in which the code ends.
- `wrong_checksum` comes in the same way, after all that the codes unpack to, and its offset is that of the checksum's fourth byte. All further input, and `finish`, then fail with the same error.
- The first thing that's wrong is what's reported: an impossible code, then a wrong checksum, then trailing bytes.
- `unpack_some` never reads past the checksum's last byte, so other data can follow it. Offering it more bytes after that is the error `trailing_bytes`, which `push` and `unpack` always report.
- A `_some` call changes no byte of the output past those that it says it wrote.
- The padding bits after the end code are written as zeros. They needn't be zeros when they're read, but the checksum covers them.
- An empty piece is harmless, even after the stream has ended.
- An encoder or a decoder handles one stream. If the caller's closure fails, that stream can't be continued: `is_finished` stays false, and any other call panics.
