import stitchpack { Bookmark, bookmarks, pack }
import ../known { change, two_colors, two_colors_marked, zigzag }
import ../plain
import ../samples { Colorful, colorful_bytes }
import ./bench { Bench }
import ./machine { Machine }

with Machine = Bench {}

fn Flash.kept(self) -> (Int, Int)? { @color().map(color => (color.position, color.offset)) }

test "it keeps each color's bookmark in turn, and never the ratio's" {
  design = zigzag(1000) + change + zigzag(200_000) + change + change + zigzag(1000)
  stream = pack(design, marked_colors: true)
  expect stream.size == 6513 and stream.ends_with([0x27, 0x34, 0xd8, 0xf7])

  // The power fails as it's about to sew the step at each position. The ratio slips at 716,898.
  var decoder = Decoder(), flash = Flash {}
  for (position, color) in [
    (4000, (4000, 201)),
    (716_898, (4000, 201)),
    (804_000, (4000, 201)),
    (804_002, (804_002, 6304)),
    (804_004, (804_004, 6308)),
  ] {
    Machine.power = position - Machine.sewn.size
    expect sew_colors(edit decoder, stream, edit flash) fails Stopped {}
    expect flash.kept() == color
  }

  Machine.power = Int.max_value()
  sew_colors(edit decoder, stream, edit flash)
  expect flash.kept() == (804_004, 6308) and Machine.sewn == design
}

test "it can start from a bookmark that splits a step" {
  design = zigzag(200_000)
  stream = pack(design, marked_colors: true)
  var decoder = Decoder(), flash = Flash {}
  Machine.power = 713_090
  expect sew_colors(edit decoder, stream, edit flash) fails Stopped {}
  expect flash.bookmark_for(713_090).position == 713_089

  Machine.power = Int.max_value()
  sew_colors(edit decoder, stream, edit flash)
  expect Machine.sewn == design and flash.kept() == (0, 0)
}

test "a position past the design's end is an error" {
  var decoder = Decoder(), flash = Flash { steps_sewn: 4 }
  expect sew_colors(
    edit decoder,
    pack(zigzag(1) + change + [0x80], marked_colors: true),
    edit flash,
  ) fails Damaged.too_short(7)
  expect Machine.sewn == [] and flash.kept() is none
}

test "trailing bytes show after the whole design, and leave no bookmark stored" {
  var decoder = Decoder(), flash = Flash {}
  stream = two_colors_marked() + [0]
  expect sew_colors(edit decoder, stream, edit flash) fails Damaged.trailing_bytes(406)
  expect Machine.sewn == two_colors() and flash.slots == Flash {}.slots
}

test "half a step at the design's end isn't sewn" {
  var decoder = Decoder(), flash = Flash {}
  sew_colors(edit decoder, pack(zigzag(1) + [0x28]), edit flash)
  expect Machine.sewn == zigzag(1) and flash.steps_sewn == 2
}

test "an unmarked stream is sewn, and the color's bookmark stays at its start" {
  stream = pack(two_colors())
  expect stream.size == 290 and stream.ends_with([0x57, 0xb8, 0xcb, 0xcf])

  var decoder = Decoder(), flash = Flash {}
  sew_colors(edit decoder, stream, edit flash)
  expect Machine.sewn == two_colors() and flash.kept() == (0, 0)
}

// Where the operator goes before the next stretch of sewing, and how long the power then lasts.
type Move = carry_on | back(steps: u8) | color_again | anywhere(u16) | forget
type Power = brief(u8) | long(u16)
type Stretches = List<(Move, Power)> where it.size <= 8

test "wherever it starts and stops, it has the bookmark of the color that it's in" (
  patches: Colorful,
  stretches: Stretches,
) {
  design = colorful_bytes(patches)
  (stream, steps) = (pack(design, marked_colors: true), design.size / step_size)
  (marks, changes) = (bookmarks(stream), plain.color_changes(design))
  var decoder = Decoder(), flash = Flash {}
  for (move, power) in stretches {
    match move {
      :carry_on => {}
      :back(count) => flash.steps_sewn = max(flash.steps_sewn - count, 0)
      :color_again => flash.steps_sewn = (flash.color() else Bookmark.start()).position / step_size
      :anywhere(step) => flash.steps_sewn = step % (steps + 1)
      :forget => flash.forget()
    }

    from = flash.steps_sewn * step_size
    Machine.sewn = []
    Machine.power = match power {
      :brief(bytes) => Int(bytes) % 12
      :long(bytes) => Int(bytes)
    }

    sew_colors(edit decoder, stream, edit flash) catch Stopped(_) {}
    to = flash.steps_sewn * step_size
    start = changes.filter(position => position <= to).last() else 0
    expect Machine.sewn == design[from..to]
    expect (flash.color() else Bookmark.start())
      == marks.first_where(mark => mark.position == start)
  }
}
