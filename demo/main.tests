import ../samples { noise }

test "the demo's packets come back" {
  design = designs.made_up(1, 5000) + noise(1, 1000)
  expect unpack_packets(pack_packets(design)) == design
}
