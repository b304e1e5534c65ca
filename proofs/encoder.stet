// How the model gets through the input that an encoder takes, and the bits that it writes.

part of encoder

proof fn takes_byte(before: [u8], byte: u8) {
  claim after_input(before + [byte]) == after_input(before).after_byte(byte)
}

// Bytes that follow the dictionary's entries only make the phrase longer.
proof fn follows_phrase(before: [u8], input: [u8], start: Int, end: Int, code: Int) {
  spec model = after_input(before + input[..start])

  require 0 <= start <= end <= input.size, 0 < model.length <= max_length - (end - start)
  require start == end and code == model.code
    or code_after(model.entries, model.code, input[start..end]) == code

  claim after_input(before + input[..end])
    == Packer { ..model, code, length: model.length + end - start }

  decreases end - start

  if start < end {
    follows_phrase(
      before,
      input,
      start,
      end - 1,
      code_after(model.entries, model.code, input[start..end - 1]) else 0,
    )
    takes_byte(before + input[..end - 1], input[end - 1])
  }
}

proof fn ends_phrase(before: [u8], input: [u8], at: Int) {
  spec model = after_input(before + input[..at])

  require 0 <= at < input.size, model.length > 0
  require model.length == max_length or longer_code(model.entries, model.code, input[at]) is none

  claim after_input(before + input[..at + 1]) == model.after_phrase(input[at]).after_verdict()
}
