// What the model's bookmarks are like. Above all, resuming from one is like unpacking everything.

import crc { crc32_of, crc32_of_concatenation }
import ./bits { bits_in, bytes_join, number_of }
import ./resuming { Mark, Start, ending_at, from_position, marks_of }
import ./unpacking { ResetCode, Unpacker, after_bits, reading_resumes, unpacked }

pub proof fn resuming_is_like_unpacking(stream: [u8], start: Start) {
  require marks_of(stream).has(start.mark)

  claim 0 <= start.mark.offset <= stream.size and start.mark.position >= 0
  claim start.unpacked(stream[start.mark.offset..])
    == from_position(unpacked(stream), start.position)
  claim start.ending(stream[start.mark.offset..]) == ending_at(stream, start.position)
  claim marks_of(stream).last() == start.mark.last_in(stream[start.mark.offset..])

  bits = bits_in(stream)
  n = marks_of(stream).find(start.mark) else 0
  if n > 0 {
    passes_reset(Unpacker {}, bits, n - 1)
    resumes_after(stream, at_reset(after_bits(bits), n - 1), start)
  }
}

// A bookmark that's taken part way is one of the whole stream's, whatever follows.
pub proof fn marks_stay(stream: [u8], more: [u8]) {
  claim marks_of(stream).is_prefix_of(marks_of(stream + more))

  bits = bits_in(stream)
  resets = after_bits(bits).resets
  bytes_join(stream, more)
  reading_resumes(Unpacker {}, bits, bits_in(more))
  prove every n in 0..resets.size {
    Mark {}.at(stream + more, resets[n]) == Mark {}.at(stream, resets[n])
  }
}

// A byte adds a bookmark only if a reset code ends in it, and never adds two.
pub proof fn one_more_byte(stream: [u8], byte: u8) {
  spec longer = stream + [byte]
  spec last = Mark {}.last_in(longer)

  claim marks_of(longer) == marks_of(stream) + if last.offset > stream.size { [last] } else { [] }

  bits = bits_in(stream)
  before = after_bits(bits)
  after = after_bits(bits_in(longer))
  marks_stay(stream, [byte])
  bytes_join(stream, [byte])
  reading_resumes(Unpacker {}, bits, bits_in([byte]))
  prove Mark {}.bits_with(longer) == bits_in(longer)
  prove before.stop is not none or before.bits_read + before.width() > bits.size by {
    reads_all(Unpacker {}, bits)
  }

  if after.resets.size > before.resets.size {
    end = before.bits_read + before.width()
    next = before.after_code(number_of(bits_in(longer)[before.bits_read..end]))
    prove after == next.read(bits_in(longer))
    prove after == next
  } else if before.resets.size > 0 {
    passes_reset(Unpacker {}, bits, before.resets.size - 1)
  }
}

proof fn reads_all(unpacker: Unpacker, bits: [Bool]) {
  spec last = unpacker.read(bits)

  require unpacker.bits_read >= 0

  claim last.stop is not none or last.bits_read + last.width() > bits.size

  decreases bits.size - unpacker.bits_read

  end = unpacker.bits_read + unpacker.width()
  if unpacker.stop is none and end <= bits.size {
    reads_all(unpacker.after_code(number_of(bits[unpacker.bits_read..end])), bits)
  }
}

// So a real stream's numbers are far from any limit.
pub proof fn marks_are_limited(stream: [u8], mark: Mark) {
  require marks_of(stream).has(mark)
  claim mark.offset <= stream.size and mark.position <= 256 * stream.size

  n = marks_of(stream).find(mark) else 0
  output_is_limited(Unpacker {}, bits_in(stream))
  if n > 0 { passes_reset(Unpacker {}, bits_in(stream), n - 1) }
}

// A code has more than 8 bits, and gives at most 256 bytes.
proof fn output_is_limited(unpacker: Unpacker, bits: [Bool]) {
  require unpacker.output.size <= 32 * unpacker.bits_read
  claim unpacker.read(bits).output.size <= 32 * unpacker.read(bits).bits_read
  decreases bits.size - unpacker.bits_read

  end = unpacker.bits_read + unpacker.width()
  if unpacker.stop is none and end <= bits.size {
    output_is_limited(unpacker.after_code(number_of(bits[unpacker.bits_read..end])), bits)
  }
}

// Returns what the unpacker was just after its reset n.
spec fn at_reset(unpacker: Unpacker, n: Int) -> Unpacker {
  require 0 <= n < unpacker.resets.size, 0 <= unpacker.resets[n].position <= unpacker.output.size

  reset = unpacker.resets[n]
  Unpacker {
    output: unpacker.output[..reset.position],
    bits_read: reset.end,
    resets: unpacker.resets[..n + 1],
  }
}

proof fn passes_reset(unpacker: Unpacker, bits: [Bool], n: Int) {
  spec last = unpacker.read(bits)

  require unpacker.bits_read >= 0, unpacker.resets.size <= n < last.resets.size

  claim 0 <= last.resets[n].position <= last.output.size
  claim unpacker.bits_read + 9 <= last.resets[n].end <= bits.size
  claim at_reset(last, n).read(bits) == last

  decreases bits.size - unpacker.bits_read

  end = unpacker.bits_read + unpacker.width()
  next = unpacker.after_code(number_of(bits[unpacker.bits_read..end]))
  if next.resets.size <= n { passes_reset(next, bits, n) }
}

spec fn moved(past: Unpacker, reset: ResetCode) -> ResetCode {
  ResetCode { position: past.output.size + reset.position, end: past.bits_read + reset.end }
}

// Returns the state after `past` has gone on to do what `later` did from an empty dictionary.
spec fn joined(past: Unpacker, later: Unpacker) -> Unpacker {
  Unpacker {
    phrases: later.phrases,
    output: past.output + later.output,
    bits_read: past.bits_read + later.bits_read,
    resets: past.resets + later.resets.map(reset => moved(past, reset)),
    stop: later.stop,
  }
}

// Reading doesn't depend on what came before the last reset.
proof fn forgets_the_past(past: Unpacker, later: Unpacker, bits: [Bool]) {
  require 0 <= past.bits_read <= bits.size, later.bits_read >= 0
  claim joined(past, later).read(bits) == joined(past, later.read(bits[past.bits_read..]))
  decreases bits.size - later.bits_read

  rest = bits[past.bits_read..]
  end = later.bits_read + later.width()
  if later.stop is none and end <= rest.size {
    code = number_of(rest[later.bits_read..end])
    prove joined(past, later).after_code(code) == joined(past, later.after_code(code))
    forgets_the_past(past, later.after_code(code), bits)
  }
}

proof fn resumes_after(stream: [u8], past: Unpacker, start: Start) {
  spec reset = ResetCode { position: past.output.size, end: past.bits_read }

  require 0 <= past.bits_read <= 8 * stream.size, past.phrases == [], past.stop is none
  require past.read(bits_in(stream)) == after_bits(bits_in(stream))
  require past.resets.last() == reset, start.mark == Mark {}.at(stream, reset)

  claim 0 <= start.mark.offset <= stream.size
  claim start.unpacked(stream[start.mark.offset..])
    == from_position(unpacked(stream), start.position)
  claim start.ending(stream[start.mark.offset..]) == ending_at(stream, start.position)
  claim marks_of(stream).last() == start.mark.last_in(stream[start.mark.offset..])

  mark = start.mark
  rest = stream[mark.offset..]
  bits = bits_in(stream)
  prove Mark {}.bits_with(stream) == bits
  prove stream == stream[..mark.offset] + rest
  bytes_join(stream[..mark.offset], rest)
  prove mark.bits_with(rest) == bits[past.bits_read..]
  prove joined(past, Unpacker {}) == past
  forgets_the_past(past, Unpacker {}, bits)
  later = mark.read(rest)
  prove after_bits(bits) == joined(past, later)
  sums_alike(stream, mark.offset, mark.bytes_to(later.bits_read))
  if later.resets.last() is some(last) {
    passes_reset(Unpacker {}, mark.bits_with(rest), later.resets.size - 1)
    sums_alike(stream, mark.offset, mark.bytes_to(last.end))
    prove Mark {}.at(stream, moved(past, last)) == mark.at(rest, last)
  }
}

proof fn sums_alike(stream: [u8], offset: Int, size: Int) {
  require 0 <= offset, 0 <= size, offset + size <= stream.size
  claim crc32_of(crc32_of(0, stream[..offset]), stream[offset..][..size])
    == crc32_of(0, stream[..offset + size])

  // A CRC can be carried on from the value that the earlier bytes gave.
  crc32_of_concatenation(0, stream[..offset], stream[offset..][..size])
}
