test "a design comes back from its pieces" {
  var rng = random.new(1), stream = List<u8>(), unpacked = List<u8>()
  design = shop.design(edit rng, 20_000, each(false, true))
  pack_pieces(design, edit stream)
  unpack_pieces(stream, edit unpacked)
  expect unpacked == design
}
