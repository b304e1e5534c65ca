// A slow and obvious version of the format, for other tests to compare the package with. It's
// written from the description in format.stet, and shares no code or constant with the package.

import crc

// Returns the codes for the input. After each phrase but the last, `should_reset` is given the
// lengths of the phrases since the last reset.
pub fn to_codes(input: [u8], should_reset: fn([Int]) -> Bool) -> List<Int> {
  var codes = List<Int>(), entries = Map<List<u8>, Int>(), lengths = List<Int>(), start = 0
  while start < input.size {
    var end = start + 1, code = Int(input[start])
    while end < input.size and end - start < 256 {
      code = entries.get(input[start..end + 1]) else break
      end += 1
    }

    codes.push(code)
    if end == input.size { break }

    if lengths.size < 766 { entries.put(copy input[start..end + 1], 258 + lengths.size) }
    lengths.push(end - start)
    if should_reset(lengths) {
      codes.push(256)
      entries = Map()
      lengths.clear()
    }

    start = end
  }

  codes + [257]
}

// The encoder's rule for a slipping ratio, in the words of docs/streams.md.
pub fn is_reset_due(lengths: [Int]) -> Bool {
  if lengths.size < 766 or lengths.size % 32 != 0 { return false }

  recent = lengths.last_items(32).sum()
  is_below_average = 8 * recent * lengths.size < 7 * 32 * lengths.sum()
  is_below_average or recent <= 40 or lengths.size >= 4096
}

pub fn pack(input: [u8], marked_colors: Bool = false) -> List<u8> {
  to_stream(if marked_colors { to_marked_codes(input) } else { to_codes(input, is_reset_due) })
}

// Returns the position of each change of color.
pub fn color_changes(input: [u8]) -> List<Int> {
  var found = List<Int>()
  for at in 0..input.size by 2 {
    if input[at..].starts_with([0x80, 0x03]) { found.push(at) }
  }

  found
}

// Each color has the codes that it would have alone, but a reset takes the place of its end code.
fn to_marked_codes(input: [u8]) -> List<Int> {
  var codes = List<Int>(), start = 0
  for end in color_changes(input).filter(at => at > 0) {
    codes.extend(to_codes(input[start..end], is_reset_due))
    codes[codes.size - 1] = 256
    start = end
  }

  codes + to_codes(input[start..], is_reset_due)
}

// Writes any codes, possible or not, one bit at a time, and then their checksum.
pub fn to_stream(codes: [Int]) -> List<u8> {
  var stream = List<u8>(), position = 0, phrases = 0
  for code in codes {
    for bit in 0..width_after(phrases) {
      if position % 8 == 0 { stream.push(0) }
      stream[position / 8] |= u8((code >> bit) & 1) << (position % 8)
      position += 1
    }

    phrases = if code == 256 { 0 } else { phrases + 1 }
  }

  stream.put_le32(crc.crc32(0, stream))
  stream
}

fn width_after(phrases: Int) -> Int {
  if phrases <= 254 { 9 } else { 10 }
}

// Each offset is that of the byte in which the problem shows.
pub type Ending =
  | complete
  | ended_early
  | impossible_code(offset: Int)
  | wrong_checksum(offset: Int)
  | trailing(offset: Int)
  | too_short(size: Int)

// Returns all that can be unpacked from any bytes, and how they ended.
pub fn unpack(stream: [u8]) -> (List<u8>, Ending) {
  var unused = List<(Int, Int)>()
  read_codes(stream, edit unused)
}

// Returns what resuming at the position gives, by unpacking from the start.
pub fn resume(stream: [u8], position: Int) -> (List<u8>, Ending) {
  (design, ending) = unpack(stream)
  if position <= design.size { return (copy design[position..], ending) }
  ([], if ending is :complete | :trailing(_) { :too_short(design.size) } else { ending })
}

// Returns the position and the offset of each bookmark, up to any damage.
pub fn bookmarks(stream: [u8]) -> List<(Int, Int)> {
  var found: List<(Int, Int)> = [(0, 0)]
  _ = read_codes(stream, edit found)
  found
}

fn read_codes(stream: [u8], edit resets: List<(Int, Int)>) -> (List<u8>, Ending) {
  var output = List<u8>(), phrases = List<List<u8>>(), position = 0
  loop {
    width = width_after(phrases.size)
    if position + width > stream.size * 8 { return (output, :ended_early) }

    var code = 0
    for bit in 0..width {
      code += Int((stream[position / 8] >> (position % 8)) & 1) << bit
      position += 1
    }

    used = position.ceil_div(8)
    if code == 257 {
      checksum = stream.le32(used) else return (output, :ended_early)
      if checksum != crc.crc32(0, stream[..used]) { return (output, :wrong_checksum(used + 3)) }
      return (output, if used + 4 < stream.size { :trailing(used + 4) } else { :complete })
    }

    if code - 258 >= phrases.size { return (output, :impossible_code(used - 1)) }
    if code == 256 {
      phrases.clear()
      resets.push((output.size, used))
      continue
    }

    phrase = phrase_for(code, phrases)
    if phrase.size > 256 { return (output, :impossible_code(used - 1)) }
    output.extend(phrase)
    phrases.push(phrase)
  }
}

// Entry n is phrase n plus the first byte of phrase n + 1. If there's no such phrase yet, it's the
// one that is being read, which starts as phrase n does.
fn phrase_for(code: Int, phrases: [List<u8>]) -> List<u8> {
  if code < 256 { return [u8(code)] }

  n = code - 258
  phrases[n] + [phrases[min(n + 1, phrases.size - 1)][0]]
}

test "the plain version, worked by hand" {
  // The phrases are a, b, ab and aba, whose entry is used as soon as it's made.
  codes = to_codes("abababa", _ => false)
  expect codes == [97, 98, 258, 260, 257]
  expect to_stream(codes) == [0x61, 0xc4, 0x08, 0x24, 0x18, 0x10, 0xa9, 0x7d, 0xa3, 0x0b]
  expect unpack(to_stream(codes)) == (copy "abababa".bytes, :complete)
}

test "the plain version starts afresh after a reset" {
  codes = to_codes("aaabbb", lengths => lengths.size == 2)
  expect codes == [97, 258, 256, 98, 258, 257]
  expect unpack(to_stream(codes)) == (copy "aaabbb".bytes, :complete)
  expect bookmarks(to_stream(codes)) == [(0, 0), (3, 4)]
}

test "the plain version marks each change of color but one at the start" {
  design = [u8(0x80), 3, 0x80, 3, 7, 0x80, 3, 7, 0x80, 3]
  expect color_changes(design) == [0, 2, 8]
  expect to_marked_codes(design) == [0x80, 3, 256, 0x80, 3, 7, 258, 7, 256, 0x80, 3, 257]
}
