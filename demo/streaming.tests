import random
import ../samples { noise }
import ./designs
import ./shop

test "each demo's designs come back from their pieces" {
  var rng = random.new(1), stream = List<u8>(), unpacked = List<u8>()
  from_shop = shop.design(edit rng, 20_000, each(false, true))
  for design in [from_shop, designs.made_up(1, 5000) + noise(1, 1000)] {
    pack_pieces(design, edit stream)
    unpack_pieces(stream, edit unpacked)
    expect unpacked == design
  }
}
