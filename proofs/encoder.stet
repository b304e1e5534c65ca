// How the model gets through the input that an encoder takes, and the bits that it writes.

part of encoder

spec fn place_after(design: [u8], is_marked: Bool) -> Place {
  if not is_marked { return :unmarked }
  if design.size % 2 == 0 { return :first_byte }
  if design[design.size - 1] == 0x80 { :in_command } else { :second_byte }
}

// Whether these bytes can be packed as if colors weren't marked. They complete no change of color,
// and if they start a command, that's all that they do.
spec fn is_run(before: [u8], is_marked: Bool, input: [u8]) -> Bool {
  opaque

  if not is_marked or input.size == 0 { return true }
  if place_after(before, is_marked) is :in_command and input[0] == 3 { return false }
  input.size == 1 or every at in 0..input.size { input[at] != 0x80 }
}

proof fn takes_byte(before: [u8], is_marked: Bool, byte: u8) {
  require not (is_marked and is_color_change(before + [byte], before.size - 1))
  claim after_input(before + [byte], is_marked) == after_input(before, is_marked).after_byte(byte)
}

// Bytes that follow the dictionary's entries only make the phrase longer.
proof fn follows_phrase(
  before: [u8],
  is_marked: Bool,
  input: [u8],
  start: Int,
  end: Int,
  code: Int,
) {
  spec model = after_input(before + input[..start], is_marked)

  require is_run(before, is_marked, input)
  require 0 <= start <= end <= input.size, 0 < model.length <= max_length - (end - start)
  require start == end and code == model.code
    or code_after(model.entries, model.code, input[start..end]) == code

  claim after_input(before + input[..end], is_marked)
    == Packer { ..model, code, length: model.length + end - start }

  decreases end - start

  if start < end {
    follows_phrase(
      before,
      is_marked,
      input,
      start,
      end - 1,
      code_after(model.entries, model.code, input[start..end - 1]) else 0,
    )
    takes_byte(before + input[..end - 1], is_marked, input[end - 1])
  }
}

proof fn ends_phrase(before: [u8], is_marked: Bool, input: [u8], at: Int) {
  spec model = after_input(before + input[..at], is_marked)

  require is_run(before, is_marked, input)
  require 0 <= at < input.size, model.length > 0
  require model.length == max_length or longer_code(model.entries, model.code, input[at]) is none

  claim after_input(before + input[..at + 1], is_marked)
    == model.after_phrase(input[at]).after_verdict()
}

proof fn run_ends(before: [u8], is_marked: Bool, input: [u8], size: Size) {
  spec place = place_after(before + input[..size], is_marked)

  require is_run(before, is_marked, input), 0 < size <= input.size

  claim (place is :in_command) == (is_marked and before.size % 2 == 0 and input[0] == 0x80)
  claim if place is :in_command { size == 1 }
}

// Taking a command's first byte back out of its phrase leaves what the model had before it.
proof fn takes_change(design: [u8]) {
  spec before = after_input(design[..design.size - 1], true)

  require place_after(design, true) is :in_command

  claim after_input(design, true) == before.after_byte(0x80)
  claim after_input(design + [3], true) == before.after_color_change()
}
