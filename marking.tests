// Packing with marked colors, as a caller sees it.

import codec
import ./demo/designs
import ./driving { listed, pack_by_push, push_all }
import ./known { change, long_zigzag, zigzag }
import ./plain
import ./samples { Colorful, Cut, colorful_bytes }
import ./stitchpack { Decoder, bookmarks, pack, unpack }

fn from_hex(text: Str) -> List<u8> { codec.from_hex(text) else panic("that isn't hex") }

// Returns the marked stream, which has to be the same in pieces, and has to come back.
fn marked(design: [u8]) -> List<u8> {
  stream = pack(design, marked_colors: true)
  for (cut, room) in [(1, 1), (2, 1), (3, 1), (4, 1), (2, 64), (3, 2), (1000, 7)] {
    expect pack_by_push(design, cut, room, marked_colors: true) == stream
  }

  expect unpack(stream) == design
  stream
}

test "a change of color gets a bookmark only if that's asked for" {
  design = from_hex("2803d80380032803")
  stream = marked(design)
  expect codec.hex(stream) == "2806601b0010d000140302022884ca06"
  expect listed(stream) == [(0, 0), (4, 6)]
  expect codec.hex(pack(design)) == "2806601b006880c0802d130dc2"

  var decoder = Decoder.resume(bookmarks(stream)[1], 4)
  expect push_all(edit decoder, stream[6..], 16, 16) == (from_hex("80032803"), :complete)
}

test "one at the start needs no reset, but one that follows another or comes last does" {
  first = from_hex("80032803")
  expect codec.hex(marked(first)) == "8006a018101023a91928" and marked(first) == pack(first)

  stream = marked(from_hex("280380038003"))
  expect codec.hex(stream) == "28060004340020a0010101637dd461"
  expect listed(stream) == [(0, 0), (2, 4), (4, 7)]
}

test "a change may follow a step that has a command's first byte twice" {
  stream = marked(from_hex("80808003"))
  expect codec.hex(stream) == "800001043420204dc2f02a"
  expect listed(stream) == [(0, 0), (2, 4)]
}

test "those bytes at an odd position aren't a change, and nor is another command" {
  (design_hex, stream_hex) = each(
    ("28800328", "28000d4011109140a396"),
    ("80800303", "80000d1810105b9d5818"),
    ("2803800280008001", "28060012000800a0000101d0037cab"),
    ("", "01012813c52f"),
  )
  design = from_hex(design_hex)
  expect codec.hex(marked(design)) == stream_hex and codec.hex(pack(design)) == stream_hex
  expect listed(marked(design)) == [(0, 0)]
}

test "nor is half a command at the design's end" {
  design = from_hex(each("80", "280380", "8080800280"))
  expect marked(design) == pack(design)
}

test "a color's reset is as wide as the codes before it make it" {
  (size, stream_size, end, offset) = each((254, 295, "7fc02817", 287), (256, 297, "543f978f", 290))
  stream = marked(List.filled_by(size, i => u8(i)) + change)
  expect stream.size == stream_size and codec.hex(stream.last_items(4)) == end
  expect listed(stream) == [(0, 0), (size, offset)]
}

test "four colors" {
  stream = marked((change + zigzag(1000)).repeat(4))
  expect stream.size == 810 and codec.hex(stream.last_items(4)) == "6e9841c3"
  expect listed(stream) == [(0, 0), (4002, 202), (8004, 403), (12_006, 605)]
}

test "the ratio is judged from the color's start" {
  stream = marked(zigzag(1000) + change + zigzag(200_000))
  expect stream.size == 6308 and codec.hex(stream.last_items(4)) == "91b2b069"
  expect listed(stream) == [(0, 0), (4000, 201), (716_898, 5290)]
}

test "there's no second reset where the ratio has just slipped" {
  design = long_zigzag()[..1_426_178] + change + zigzag(1)
  stream = marked(design)
  expect stream == pack(design)
  expect stream.size == 10_191 and codec.hex(stream.last_items(4)) == "8da36be0"
  expect listed(stream) == [(0, 0), (713_089, 5090), (1_426_178, 10_179)]
}

test "but there is if it slipped a byte before, which is as near as bookmarks get" {
  stream = marked(long_zigzag()[..713_090] + change)
  expect listed(stream) == [(0, 0), (713_089, 5090), (713_090, 5092)]
}

test "each change has exactly one bookmark, and resuming there delivers that step first" (
  patches: Colorful,
  piece: Cut,
  room: Cut,
) {
  design = colorful_bytes(patches)
  stream = pack(design, marked_colors: true)
  marks = bookmarks(stream)
  for position in plain.color_changes(design) {
    [bookmark] = marks.filter(mark => mark.position == position) else { panic("not one bookmark") }
    var decoder = Decoder.resume(bookmark, position)
    (output, ending) = push_all(edit decoder, stream[bookmark.offset..], piece, room)
    expect output.starts_with(change) and output == design[position..] and ending == :complete
  }

  expect unpack(stream) == design
}

test "a design with no change of color packs to the same bytes, marked or not" (patches: Colorful) {
  var design = colorful_bytes(patches)
  for position in plain.color_changes(design) { design[position + 1] = 2 }
  expect pack(design, marked_colors: true) == pack(design)
}

test "a long design with many colors" {
  design = designs.made_up(5, 200_000)
  expect plain.color_changes(design).size >= 8
  expect marked(design) == plain.pack(design, marked_colors: true)
}

test "marked bookmarks are as far apart as docs/streams.md says" (patches: Colorful) {
  marks = listed(pack(colorful_bytes(patches), marked_colors: true))
  for at in 1..marks.size {
    expect 1 <= marks[at].0 - marks[at - 1].0 <= 1_015_936
    expect 2 <= marks[at].1 - marks[at - 1].1 <= 5090
  }
}

test "a marked stream grows no more than docs/streams.md says" (patches: Colorful) {
  design = colorful_bytes(patches)
  size = pack(design, marked_colors: true).size
  expect size <= design.size * 5 / 4 + design.size / 600 + 8 + plain.color_changes(design).size
  expect size <= design.size * 27 / 16 + 6
}

test "and one with nothing but changes grows that much" {
  expect marked(change.repeat(8000)).size == 16_000 * 27 / 16 + 4
}
