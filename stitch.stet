// The stitch format. A design is a series of steps, each of two bytes:
//
//   x     y    move the hoop by x and y tenths of a millimeter, each from -127 to 127
//   0x80  0    lift the needle, so that the moves that follow are jumps
//   0x80  1    lower the needle, so that each move that follows ends in a stitch
//   0x80  2    trim the thread
//   0x80  3    change to the next color
//
// Moves are relative, so a motif has the same bytes wherever it's sewn, which is what makes a
// design pack well. The coder itself takes any bytes, and uses this format only to mark colors.

pub module

must not panic

pub const step_size = 2

// As a signed byte this is -128, which is no Distance.
internal const command_mark: u8 = 0x80
internal const next_color_byte: u8 = 3

// In tenths of a millimeter.
pub type Distance = Int where -127 <= it <= 127

pub type Step = move(x: Distance, y: Distance) | lift_needle | lower_needle | trim | next_color

pub fn Step.to_bytes(self) -> [u8; step_size] {
  claim Step.from_bytes(result[0], result[1]) == self

  match self {
    :move(x, y) => [u8.wrap(x), u8.wrap(y)]
    :lift_needle => [command_mark, 0]
    :lower_needle => [command_mark, 1]
    :trim => [command_mark, 2]
    :next_color => [command_mark, next_color_byte]
  }
}

// Returns none if no step is written as these two bytes.
pub fn Step.from_bytes(first: u8, second: u8) -> Step? {
  if first != command_mark {
    return :move(try to_distance(first), try to_distance(second))
  }

  match second {
    0 => :lift_needle
    1 => :lower_needle
    2 => :trim
    3 => :next_color
    else => none
  }
}

fn to_distance(byte: u8) -> Distance? { Distance.of(Int(i8.wrap(byte))) }
