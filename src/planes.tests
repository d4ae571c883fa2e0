// The proofs and the model take these tables as given, so their entries are written out again here.
// Lists by island run from Anselm to Hermitage.

test "each plane has its seats, tank, speed and burn" {
  expect Plane.all.map(plane => (plane.title, plane.seats, plane.tank))
    == [("Pelican", 8, 420), ("Tern", 5, 260)]
  expect Plane.all.map(plane => (plane.km_per_minute, plane.burn_per_minute)) == [(3, 3), (4, 2)]
}

test "each runway allows each plane its own weight" {
  expect Island.all.map(island => allowance(:pelican, island))
    == [1000, 620, 540, 680, 780, none, 940, 600]
  expect Island.all.map(island => allowance(:tern, island))
    == [620, 440, none, 470, 520, 380, 620, 420]
}

fn flying_times(plane: Plane) -> List<List<Int>> {
  Island.all.map(from => Island.all.map(to => plane.minutes(from, to)))
}

test "every flight takes the minutes that were worked out from the chart" {
  expect flying_times(:pelican) == [
    [5, 21, 23, 24, 22, 46, 37, 52],
    [21, 5, 25, 30, 37, 55, 50, 66],
    [23, 25, 5, 42, 35, 63, 53, 65],
    [24, 30, 42, 5, 25, 30, 28, 47],
    [22, 37, 35, 25, 5, 36, 23, 36],
    [46, 55, 63, 30, 36, 5, 20, 33],
    [37, 50, 53, 28, 23, 20, 5, 24],
    [52, 66, 65, 47, 36, 33, 24, 5],
  ]
  expect flying_times(:tern) == [
    [5, 17, 19, 19, 18, 36, 29, 40],
    [17, 5, 20, 24, 29, 43, 39, 51],
    [19, 20, 5, 33, 28, 49, 41, 50],
    [19, 24, 33, 5, 20, 24, 22, 36],
    [18, 29, 28, 20, 5, 28, 19, 28],
    [36, 43, 49, 24, 28, 5, 16, 26],
    [29, 39, 41, 22, 19, 16, 5, 19],
    [40, 51, 50, 36, 28, 26, 19, 5],
  ]
}
