test "each hash keeps the last link that it was given" (changes: List<(u8, Link)>) {
  var roots = Roots(), expected = List.filled(256, no_link)
  for (hash, link) in changes {
    roots.set(hash, link)
    expected[hash] = link
  }

  expect List.filled_by(256, hash => Int(roots.get(u8(hash)))) == expected
}
