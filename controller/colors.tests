import stitchpack { pack }
import ./bench { Bench }
import ./cases { change, zigzag }
import ./machine { Machine }

with Machine = Bench {}

fn Flash.kept(self) -> (Int, Int)? { @color().map(color => (color.position, color.offset)) }

test "it keeps each color's bookmark in turn, and never the ratio's" {
  design = zigzag(1000) + change + zigzag(200_000) + change + change + zigzag(1000)
  stream = pack(design, marked_colors: true)
  expect stream.size == 6513 and stream.ends_with([0x27, 0x34, 0xd8, 0xf7])

  // The power fails as it's about to sew the step at each position. The ratio slips at 716,898.
  var flash = Flash {}
  for (position, color) in [
    (4000, (4000, 201)),
    (716_898, (4000, 201)),
    (804_000, (4000, 201)),
    (804_002, (804_002, 6304)),
    (804_004, (804_004, 6308)),
  ] {
    Machine.power = position - Machine.sewn.size
    expect sew_colors(stream, edit flash) fails Stopped {}
    expect flash.kept() == color
  }

  Machine.power = Int.max_value()
  sew_colors(stream, edit flash)
  expect flash.kept() == (804_004, 6308) and Machine.sewn == design
}
