// The proofs and the model take this table as given, so its entries are written out again here.

test "the islands are where they were, and the same ones have fuel and lights" {
  expect Island.all.map(island => (island.title, island.east, island.south)) == [
    ("Anselm", 45, 40),
    ("Bellerive", 10, 10),
    ("Conch Cay", 0, 70),
    ("Diamant", 85, 0),
    ("Esperance", 90, 60),
    ("Frigate", 160, 0),
    ("Galleon", 140, 40),
    ("Hermitage", 180, 80),
  ]
  expect Island.all.filter(island => island.sells_fuel) == [Island.anselm, :galleon]
  expect Island.all.filter(island => island.is_lit) == [Island.anselm, :esperance, :galleon]
}
