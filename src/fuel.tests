// Pelican burns 3 kg a minute, and its reserve is 90 kg.

test "between two pumps, a plane carries one flight's fuel and its reserve" {
  expect loads(:pelican, [:anselm, :galleon, :anselm]) == [111 + 90, 111 + 90, 90]
}

test "fuel for later flights is aboard for the earlier ones" {
  // These flights take 21, 25 and 23 minutes.
  expect loads(:pelican, [:anselm, :bellerive, :conch_cay, :anselm])
    == [63 + 75 + 69 + 90, 75 + 69 + 90, 69 + 90, 90]
}

test "a plane that ends its day away from a pump can still reach the nearest one" {
  expect nearest_pump(:pelican, :bellerive) == :anselm
  expect nearest_pump(:pelican, :hermitage) == :galleon
  expect loads(:pelican, [:anselm, :bellerive]) == [63 + 63 + 90, 63 + 90]
}

test "a plane that stays at its base keeps its reserve" { expect loads(:tern, [:galleon]) == [60] }
