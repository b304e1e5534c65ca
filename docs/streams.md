# Streams, bookmarks and marked colors
This page says what a packed stream holds, and how to start unpacking in the middle of one. [format.stet](../format.stet) describes its codes, and [the controllers](controllers.md) show these calls at work.

## The checksum
Every stream ends with four bytes of checksum, the CRC-32 of the packed bytes before them, lowest first. It guards against accidents, and not against tampering, since anyone who changes a stream can give it a new checksum. A stream that was packed before there were checksums fails with `ended_early`.

## Bookmarks
A *position* counts the design's bytes, and an *offset* the packed stream's, each from 0. A stream has a bookmark at its start, `Bookmark.start()`, and one for each reset. Each has a `position` and an `offset`.

- `decoder.bookmark()` gives that of the last reset in the bytes that it has consumed, or else the one that it started from. You can ask at any time, even after an error or a failed send, but one that comes after damage may be wrong. It may be ahead of what you've sewn, though never of the next byte that the decoder will write, and one call can pass several.
- `Decoder.resume(bookmark, position)` delivers the design from that position on, even within a step. Give it the stream from `bookmark.offset` on. Its errors count offsets from the whole stream's start.
- A resumed decoder checks the checksum only for the bytes that you give it, and takes the bookmark's word for those before. **It never reads those, so it can finish on a stream that's damaged there.** To know that a stored stream is sound, [check all of it](controllers.md#checking-a-stream-before-you-sew-it).
- A position before the bookmark's fails at once with `before_bookmark`. One past the design's end fails with `too_short` and the design's size, once the checksum has matched.

**A bookmark from another stream may deliver wrong stitches before an error shows,** which may not be until the checksum. Nothing in a bookmark says which stream it's from.

In a stream that this package packs without marked colors, bookmarks are 768 to 4,096 phrases apart. That's 929 to 5,090 bytes of the stream, or at most 5.3 seconds at 9,600 baud, and 768 to 1,015,936 bytes of the design. So with the last two, you can go back at least 384 steps from the newest. A short design has only the one at its start, and another packer's resets may be anywhere.

### The stored form
`to_bytes` gives `bookmark_size` bytes, which is 26, and the same ones on any machine. Each number has its lowest byte first.

| Bytes | Hold |
|-|-|
| 0 to 7 | The position |
| 8 to 15 | The offset |
| 16 to 19 | The CRC-32 of the stream's bytes before that offset |
| 20 | How many bits follow the reset code in its last byte, from 0 to 7 |
| 21 | Those bits, moved down to the lowest places, with zeros above them |
| 22 to 25 | The CRC-32 of bytes 0 to 21 |

`Bookmark.from_bytes` fails with `bad_bookmark` for any other size, for a wrong CRC, which covers blank memory and any flipped bit, and for a field that's out of range. A position or an offset has to be below 2^62, so that a forged one can't make a decoder's counts overflow.

## Marking colors
To sew a color again with no wait, ask for marked colors, by `Encoder(marked_colors: true)` or `pack(design, marked_colors: true)`. The stream then has exactly one bookmark at each change of color, and resuming there delivers that step first. The format is the same, so a decoder needn't be told.

A change of color is the step `80 03`, at an even position. The encoder ends its phrase just before that step and writes a reset, unless the position is 0 or it resets there anyway. So each color has the codes that it would have if it were packed alone, and a design with no change of color packs to the same bytes, marked or not.

**How large it can get.** An unmarked stream takes at most 5/4 of its design's size, plus a 600th, plus 8 bytes. A marked one takes at most that plus a byte for each change of color, and never more than 27/16 of the design's size, plus 6 bytes. So if you set room aside without counting the changes, use the second. A design of nothing but changes comes within 2 bytes of it. Each color has to learn its stitches again, so short colors that are alike can pack far worse than they do unmarked.

**How close its bookmarks can be.** Two changes in a row have bookmarks one step apart, which is 3 or 4 bytes of the stream. If the ratio slips just before a change, two can be only 1 byte of the design apart, and 2 of the stream. They're at most 4,096 phrases apart, as in any stream that this package packs. So a controller can't count on its last two to go back 384 steps, or to have the color's start. Keep the color's bookmark as well, as [`sew_colors`](controllers.md#sewing-a-color-again) does.

## When it starts afresh
Once the dictionary is full, the encoder judges each window of 32 phrases. It signals a reset if the window covered less than 7/8 of the bytes that the average window has since the last reset, if its codes saved nothing, or if the dictionary has been used for 4,096 phrases. With marked colors it also resets at each change of color, and the counts start again there.
