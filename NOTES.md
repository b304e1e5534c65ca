# Notes

## Open questions
None.

## Rules that must always hold
1. Whatever I pack comes back exactly, across width changes and resets.
2. I get the same packed bytes however I cut the input, and however small my output buffer is.
3. A stream that ends early or uses an impossible code is reported as an error, and never passes for a whole design.
4. No input, however damaged, crashes or hangs my controller. Nor does a forged bookmark.
5. A coder's state and the stack of its own calls fit in 4,096 bytes together, by the compiler's limit, on both x86-64 and 64-bit ARM. It never uses the heap, even while a decoder gives bookmarks or resumes. That leaves out my own functions' frames, my buffers, the bookmarks that I keep, the code and any table that never changes.
6. When the ratio slips, the encoder starts afresh, and an old pattern never spoils the packing of a new one for long.
7. Tens of megabytes take seconds at most.
8. If any one bit of a packed stream is flipped, unpacking all of it ends in an error, however it's cut.
9. Resuming from any bookmark of a stream delivers exactly what unpacking from the start delivers from that position on, and ends in the same way, apart from `too_short`, however the stream is cut or damaged. The bookmark has to be from those very bytes, since later damage before its offset isn't seen.
10. A stored bookmark reads back the same, and one with a flipped bit is refused.
11. A stream with marked colors has exactly one bookmark at each change of color, and resuming there delivers that step first.
12. A design with no change of color packs to the same bytes, marked or not.
13. Once the documented controller has reported a stream's damage, a clean copy sews the right stitches from any position.
14. No documented way to check, sew, take up a design or keep a color's bookmark takes the room of two decoders, wherever else I call its parts from.
15. The documented way to keep a color's bookmark misses no change of color, and never uses the heap.

## Other rules
- `check_and_sew` and `take_up`, as README.md shows them, each have to fit in 4,096 bytes on x86-64, with their own frames. Any documented controller has to stay below 4,608 there.
- To the documented controllers, a copy that ends before their stored bookmark has ended early. That's an error like any other, so they forget their bookmarks, and so they do for `too_short`.
- A stream ends with four bytes, lowest first: the CRC-32 of all the bytes before them. An encoder isn't finished until it has written all four, nor a decoder until it has read them and they match.
- A stream with fewer than four of those bytes has ended early, whatever they are. So has an empty stream, and one that was packed before there were checksums.
- An empty design packs to six bytes.
- Everything before an impossible code is delivered first, however the stream is cut, and then the error follows. An error's offset is that of the byte in which the code ends.
- `wrong_checksum` comes in the same way, after all that the codes unpack to, and its offset is that of the checksum's fourth byte. All further input, and `finish`, then fail with the same error.
- The first thing that's wrong is what's reported: an impossible code, then a wrong checksum, then `too_short`, then trailing bytes.
- `unpack_some` never reads past the checksum's last byte, so other data can follow it. Offering it more bytes after that is the error `trailing_bytes`, which `push` and `unpack` always report.
- A `_some` call changes no byte of the output past those that it says it wrote.
- The padding bits after the end code are written as zeros. They needn't be zeros when they're read, but the checksum covers them.
- An empty piece is harmless, even after the stream has ended.
- An encoder or a decoder handles one stream. If the caller's closure fails, that stream can't be continued: `is_finished` stays false, and any other call but a decoder's `bookmark` panics.
- A stream has a bookmark at its start, and one for each reset code, even if no design byte lies between two of them. A decoder gives that of the last reset in the bytes that it has consumed, or else the one that it started from, even after an error.
- Listing a damaged stream's bookmarks fails as unpacking it would. Of the calls for bookmarks, only that one uses the heap.
- Reading a stored bookmark fails with `bad_bookmark` for the wrong size, blank memory or a flipped bit. So it does for a position or an offset of 2^62 or more, which only a forged bookmark can lead to, and which could make a decoder's counts overflow.
- Resuming at a position before the bookmark's, such as a negative one, fails at once with `before_bookmark`.
- A resumed decoder carries the checksum on from its bookmark's. It never reads the bytes before that, so it can finish although they're damaged. It counts offsets from the whole stream's start. The bytes that it skips need no room in the output.
- A position at the design's very end delivers nothing, and is no error. A later one fails with `too_short` and the design's size, once the checksum has been read and matches. The decoder is then never finished, and all further input, and `finish`, fail with the same error.
- A change of color is the bytes `80 03` at an even position, counted from the design's start, even if they come in different pieces. A design may end in a lone `80`, which is packed like any other byte.
- With marked colors, the phrase ends just before each change of color, and one reset follows it, even if the ratio slips at that very position. There's none at position 0. Each color then has the codes that it would have if it were packed alone.
- What a marked encoder writes depends only on the bytes that it has consumed, and never on those that it was offered and left.
