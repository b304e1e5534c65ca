// SPEC.md's rules, proved of the real calls. Nothing runs these functions.

import ./decoder { Damaged, Decoder, is_damage_in }
import ./model/unpacking { ending, more_undoes_nothing, unpacked }

// However the stream is cut, and whatever the buffer, the caller is sent the same bytes and gets
// the same error.
pub fn unpack_in_pieces(stream: [u8], cuts: [Size], edit buffer: [u8], edit design: List<u8>)
    fails Damaged {
  require buffer.size > 0, design.size == 0
  claim design == unpacked(stream)
  claim succeeds == (ending(stream) is :complete)
  claim if fails damage { is_damage_in(stream, damage) }

  var decoder = Decoder(), at: Size = 0
  for cut in cuts {
    invariant at <= stream.size and decoder.received == stream[..at] and design == decoder.delivered

    end = at + min(cut, stream.size - at)
    prove decoder.received + stream[at..end] == stream[..end]
      and stream[..end] + stream[end..] == stream
    proof more_undoes_nothing(stream[..end], stream[end..])
    unpack_piece(edit decoder, stream[at..end], edit buffer, edit design)
    at = end
  }

  prove decoder.received + stream[at..] == stream
  unpack_piece(edit decoder, stream[at..], edit buffer, edit design)
  decoder.finish()
}

fn unpack_piece(edit decoder: Decoder, piece: [u8], edit buffer: [u8], edit design: List<u8>)
    fails Damaged {
  require buffer.size > 0
  proved require design == decoder.delivered
  spec stream = old decoder.received + piece

  claim design == decoder.delivered
    and design == unpacked(stream)
    and buffer.size == old buffer.size
  claim if succeeds { decoder.received == stream }
  claim if fails damage { is_damage_in(stream, damage) and damage is not :ended_early }

  decoder.push(piece, edit buffer, bytes => design.extend(bytes))
}
