// The rules of SPEC.md and NOTES.md, proved of the real calls. Nothing runs these functions.
//
// `cuts` has the size of each piece but the last, and a piece may be empty.

// Otherwise a `require` that some input fails would make a rule hold by leaving that input out.
must only panic explicitly

import ./bookmark { Bookmark, BookmarkError, a_changed_bookmark_is_damaged }
import ./damaged { Damaged, is_damage_in }
import ./decoder { Decoder }
import ./encoder { Encoder }
import ./model/bookmarks { marks_are_limited, marks_stay, resuming_is_like_unpacking }
import ./model/colors { a_change_has_one_bookmark, no_change_needs_no_mark }
import ./model/packing { a_design_has_one_stream, is_color_change, packs_to }
import ./model/resuming {
  Start, ending_at, from_position, marks_of, more_undoes_nothing, starts_at_the_start,
}
import ./model/round_trip { a_design_comes_back }
import ./model/unpacking { a_changed_stream_is_damaged, a_cut_stream_ends_early, ending, unpacked }
import ./stitchpack { TooLarge, pack, unpack }

// Whatever goes in comes back exactly.
pub fn there_and_back(design: [u8], marked_colors: Bool) -> List<u8> fails Damaged | TooLarge {
  claim succeeds and result == design

  stream = pack(design, marked_colors)
  proof a_design_comes_back(design, marked_colors, stream)
  unpack(stream)
}

// It does so however it's cut on the way there, and on the way back.
pub fn there_and_back_in_pieces(
  design: [u8],
  marked_colors: Bool,
  design_cuts: [Size],
  stream_cuts: [Size],
  edit buffer: [u8],
) -> List<u8> fails Damaged {
  require buffer.size > 0
  claim succeeds and result == design

  stream = pack_in_pieces(design, marked_colors, design_cuts, edit buffer)
  proof a_design_comes_back(design, marked_colors, stream)
  var returned = List<u8>()
  unpack_in_pieces(stream, stream_cuts, edit buffer, edit returned)
  returned
}

// A stream that has lost its end never passes for a whole design.
pub fn unpack_cut_short(design: [u8], marked_colors: Bool, size: Size) fails Damaged | TooLarge {
  claim fails Damaged.ended_early

  stream = pack(design, marked_colors)
  proof a_design_comes_back(design, marked_colors, stream)
  end = min(size, stream.size - 1)
  proof a_cut_stream_ends_early(stream, end)
  _ = unpack(stream[..end])
}

// Nor does one with any one bit flipped, or several in the same byte, however it's cut.
pub fn unpack_with_flipped_bits(
  design: [u8],
  marked_colors: Bool,
  offset: Size,
  flips: u8,
  cuts: [Size],
  edit buffer: [u8],
) fails Damaged {
  require flips != 0, buffer.size > 0
  claim fails

  var stream = pack(design, marked_colors), returned = List<u8>()
  proof a_design_comes_back(design, marked_colors, stream)
  at = min(offset, stream.size - 1)
  proof a_changed_stream_is_damaged(stream, at, stream[at] ^ flips)
  stream[at] ^= flips
  unpack_in_pieces(stream, cuts, edit buffer, edit returned)
}

// However the design is cut, and whatever the buffer, the caller is sent the same bytes.
pub fn packs_alike_in_pieces(
  design: [u8],
  marked_colors: Bool,
  cuts: [Size],
  edit buffer: [u8],
) -> Bool {
  require buffer.size > 0
  claim result

  (whole, joined) =
    (pack(design, marked_colors), pack_in_pieces(design, marked_colors, cuts, edit buffer))
  proof a_design_has_one_stream(design, marked_colors, whole, joined)
  whole == joined
}

fn pack_in_pieces(design: [u8], marked_colors: Bool, cuts: [Size], edit buffer: [u8]) -> List<u8> {
  require buffer.size > 0
  claim terminates
  claim packs_to(design, marked_colors, result)

  var encoder = Encoder(marked_colors), stream = List<u8>(), at: Size = 0
  for cut in cuts {
    end = at + min(cut, design.size - at)
    encoder.push(design[at..end], edit buffer, bytes => stream.extend(bytes))
    at = end
  }

  encoder.push(design[at..], edit buffer, bytes => stream.extend(bytes))
  prove stream == encoder.delivered and encoder.received == design
  encoder.finish(edit buffer, bytes => stream.extend(bytes))
  prove stream == encoder.delivered
  stream
}

// However the stream is cut, and whatever the buffer, the caller is sent the same bytes and gets
// the same error.
pub fn unpack_in_pieces(stream: [u8], cuts: [Size], edit buffer: [u8], edit design: List<u8>)
    fails Damaged {
  require buffer.size > 0, design.size == 0
  claim terminates
  claim design == unpacked(stream)
  claim succeeds == (ending(stream) is :complete)
  claim if fails damage { is_damage_in(stream, damage) }

  var decoder = Decoder()
  proof starts_at_the_start(stream)
  push_pieces(edit decoder, stream, cuts, edit buffer, edit design)
  decoder.finish()
}

// Stop anywhere in any stream, however it's cut or damaged, and a decoder gives the last bookmark
// so far, which is one of the whole stream's.
pub fn bookmark_after(stream: [u8], stop: Size, cuts: [Size], edit buffer: [u8]) -> Bookmark {
  require buffer.size > 0
  spec size = min(stop, stream.size)

  claim marks_of(stream[..size]).last() == result.mark() and marks_of(stream).has(result.mark())

  start = stream.first_items(stop)
  var decoder = Decoder(), design = List<u8>()
  push_pieces(edit decoder, start, cuts, edit buffer, edit design) catch _ {}
  proof starts_at_the_start(start)
  proof marks_stay(start, stream[size..])
  decoder.bookmark()
}

// Store any bookmark of any stream, read it back, and resume at its position or any later one.
// However the rest is cut, the caller is sent what unpacking it all gives from there on. It ends in
// the same way, unless the design is too short, and with the same last bookmark.
pub fn resume_in_pieces(
  stream: [u8],
  edit bookmark: Bookmark,
  position: Int,
  cuts: [Size],
  edit buffer: [u8],
  edit design: List<u8>,
) fails BookmarkError | Damaged {
  require buffer.size > 0, design.size == 0, position >= bookmark.position
  proved require marks_of(stream).has(bookmark.mark())
  claim terminates
  claim design == from_position(unpacked(stream), position)
  claim succeeds == (ending_at(stream, position) is :complete)
  claim if fails Damaged(damage) { ending_at(stream, position) == damage.ending() }
  claim never (fails BookmarkError(_))
  claim marks_of(stream).last() == bookmark.mark()

  proof marks_are_limited(stream, bookmark.mark())
  proof resuming_is_like_unpacking(stream, Start { mark: bookmark.mark(), position })
  rest = stream[bookmark.offset..]
  var decoder = Decoder.resume(Bookmark.from_bytes(bookmark.to_bytes()), position)
  push_pieces(edit decoder, rest, cuts, edit buffer, edit design) catch damage {
    bookmark = decoder.bookmark()
    fail damage
  }

  bookmark = decoder.bookmark()
  decoder.finish()
}

fn push_pieces(
  edit decoder: Decoder,
  stream: [u8],
  cuts: [Size],
  edit buffer: [u8],
  edit design: List<u8>,
) fails Damaged {
  require buffer.size > 0
  proved require design == [], decoder.received == [], decoder.delivered == []
  claim terminates
  claim decoder.start == old decoder.start and buffer.size == old buffer.size
  claim design == decoder.start.unpacked(stream)
  claim decoder.start.mark.last_in(decoder.received) == decoder.start.mark.last_in(stream)
  claim if succeeds { decoder.received == stream }
  claim if fails damage { decoder.start.ending(stream) == damage.ending() }

  var at: Size = 0
  for cut in cuts {
    invariant at <= stream.size and decoder.received == stream[..at] and design == decoder.delivered

    end = at + min(cut, stream.size - at)
    proof more_undoes_nothing(decoder.start, stream[..end], stream[end..])
    unpack_piece(edit decoder, stream[at..end], edit buffer, edit design)
    at = end
  }

  unpack_piece(edit decoder, stream[at..], edit buffer, edit design)
}

fn unpack_piece(edit decoder: Decoder, piece: [u8], edit buffer: [u8], edit design: List<u8>)
    fails Damaged {
  require buffer.size > 0
  proved require design == decoder.delivered
  spec stream = old decoder.received + piece

  claim design == decoder.delivered
    and decoder.start == old decoder.start
    and design == decoder.start.unpacked(stream)
    and decoder.start.mark.last_in(decoder.received) == decoder.start.mark.last_in(stream)
    and buffer.size == old buffer.size
  claim if succeeds { decoder.received == stream }
  claim if fails damage {
    decoder.start.ending(stream) == damage.ending() and damage is not :ended_early
  }

  decoder.push(piece, edit buffer, bytes => design.extend(bytes))
}

// A marked stream has exactly one bookmark at each change of color.
pub fn bookmarks_at_change(design: [u8], position: Size) -> Size fails Damaged {
  proved require is_color_change(design, position)
  claim succeeds and result == 1

  stream = pack(design, marked_colors: true)
  proof a_design_comes_back(design, true, stream)
  proof a_change_has_one_bookmark(design, stream, position)
  stitchpack.bookmarks(stream).count(bookmark => bookmark.position == position)
}

// Resuming there delivers that step first, and then the rest of the design, however it's cut.
pub fn resume_at_change(design: [u8], position: Size, cuts: [Size], edit buffer: [u8]) -> List<u8>
    fails BookmarkError | Damaged {
  require buffer.size > 0
  proved require is_color_change(design, position)
  claim succeeds and result[..2] == [0x80, 3] and result == design[position..]

  stream = pack(design, marked_colors: true)
  proof a_design_comes_back(design, true, stream)
  proof a_change_has_one_bookmark(design, stream, position)
  found = stitchpack.bookmarks(stream).filter(bookmark => bookmark.position == position)
  var bookmark = copy found[0], returned = List<u8>()
  resume_in_pieces(stream, edit bookmark, position, cuts, edit buffer, edit returned)
  returned
}

// A design with no change of color packs to the same bytes, marked or not.
pub fn packs_alike_marked(design: [u8]) -> Bool {
  proved require every at in 0..design.size { not is_color_change(design, at) }
  claim result

  (marked, unmarked) = (pack(design, marked_colors: true), pack(design))
  proof no_change_needs_no_mark(design)
  proof a_design_has_one_stream(design, false, marked, unmarked)
  marked == unmarked
}

// A stored bookmark reads back the same, unless its numbers are beyond any stream's.
pub fn store_and_read(bookmark: Bookmark) -> Bookmark fails BookmarkError {
  claim succeeds == (bookmark.position < 1 << 62 and bookmark.offset < 1 << 62)
  claim if succeeds { result == bookmark }

  Bookmark.from_bytes(bookmark.to_bytes())
}

// With any one bit flipped, or several in the same byte, it's refused.
pub fn read_with_flipped_bits(bookmark: Bookmark, offset: Size, flips: u8) fails BookmarkError {
  require flips != 0
  claim fails :bad_bookmark

  var stored = bookmark.to_bytes()
  at = min(offset, stored.size - 1)
  proof a_changed_bookmark_is_damaged(bookmark, stored, at, stored[at] ^ flips)
  stored[at] ^= flips
  _ = Bookmark.from_bytes(stored)
}

// No streaming call uses the heap, unless the caller's closure does.
pub fn stream_without_the_heap(design: [u8], marked_colors: Bool, stream: [u8], edit buffer: [u8])
    fails Damaged {
  require buffer.size > 0
  claim never allocates

  var encoder = Encoder(marked_colors), decoder = Decoder()
  encoder.push(design, edit buffer, _ => {})
  encoder.finish(edit buffer, _ => {})
  decoder.push(stream, edit buffer, _ => {})
  decoder.finish()
}

// Nor does resuming, which comes to an end even if the bookmark is forged.
pub fn resume_without_the_heap(edit stored: [u8; 26], position: Int, rest: [u8], edit buffer: [u8])
    fails BookmarkError | Damaged {
  require buffer.size > 0
  claim never allocates
  claim terminates

  var decoder = Decoder.resume(Bookmark.from_bytes(stored), position)
  decoder.push(rest, edit buffer, _ => {})
  stored = decoder.bookmark().to_bytes()
  decoder.finish()
}
