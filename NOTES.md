# Notes

## Open questions
None.

## Rules that must always hold
1. Whatever I pack comes back exactly, across width changes and resets.
2. I get the same packed bytes however I cut the input, and however small my output buffer is. They depend only on the bytes that the encoder has consumed, and never on those that it was offered and left.
3. A stream that ends early, uses an impossible code or has any one bit flipped never passes for a whole design. Unpacking all of it ends in an error, however it's cut.
4. No input, however damaged, crashes or hangs my controller. Nor does a forged bookmark.
5. A coder's state and the stack of its own calls fit in 4,096 bytes together, by the compiler's limit, on both x86-64 and 64-bit ARM. It never uses the heap, even while a decoder gives bookmarks or resumes. That leaves out my own functions' frames, my buffers, the bookmarks that I keep, the code and any table that never changes.
6. When the ratio slips, the encoder starts afresh, and an old pattern never spoils the packing of a new one for long.
7. Tens of megabytes take seconds at most.
8. Resuming from any bookmark of a stream delivers exactly what unpacking from the start delivers from that position on, and ends in the same way, apart from `too_short`, however the stream is cut or damaged. The bookmark has to be from those very bytes, since later damage before its offset isn't seen.
9. A stored bookmark reads back the same, and one with a flipped bit is refused.
10. A stream with marked colors has exactly one bookmark at each change of color, and resuming there delivers that step first. A design with no change of color packs to the same bytes, marked or not.
11. Once a documented controller has reported a stream's damage, a clean copy sews the right stitches from any position.
12. No documented controller takes the room of two decoders, wherever else I call its parts from. On x86-64, with their own frames, `check_and_sew` and `take_up` each fit in 4,096 bytes, and the others stay below 4,608.
13. The documented way to keep a color's bookmark misses no change of color, and never uses the heap.

## Other rules
- An encoder or a decoder handles one stream. An empty piece is harmless, even after that stream has ended.
- An empty design packs to six bytes.
- The padding bits after the end code are written as zeros. They needn't be zeros when they're read, but the checksum covers them.
- A stream that has fewer than four bytes of its checksum has ended early, whatever they are. So has an empty stream, and to the documented controllers, a copy that ends before their stored bookmark.
- Errors rank in this order: an impossible code, a wrong checksum, `too_short`, and trailing bytes. After any of the first three, the decoder is never finished, and all further input, and `finish`, fail with that same error.
- An impossible code's offset is that of the byte in which the code ends, and a wrong checksum's is that of its fourth byte.
- Each reset code has its bookmark, even if no byte of the design lies between two of them.
- Resuming at the design's very end delivers nothing, and is no error. The bytes that a resumed decoder skips need no room in the output.
- A design may end in half a step, such as a lone `80`, which is packed like any other byte.
