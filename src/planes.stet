// The two planes: what they can lift off each runway, and the time and fuel that a flight takes.
// Throughout the game, weights and fuel are in kilograms and times are in minutes.
import ./islands { Island }

pub table Plane | title: Str | seats: Int | tank: Int | km_per_minute: Int | burn_per_minute: Int {
  pelican       | "Pelican"  | 8          | 420       | 3                  | 3
  tern          | "Tern"     | 5          | 260       | 4                  | 2
}

const climb_and_circuit_minutes = 5
pub const reserve_minutes = 30

// The weight of fuel, people and parcels that the plane may lift off an island's runway, or none if
// it can't use that runway at all. Frigate's is too short for Pelican, and Conch Cay's sand is too
// soft for Tern, so a trip between those two takes both planes.
pub table allowance(plane: Plane, island: Island) -> Int? {
  :pelican | :anselm    => 1000
  :pelican | :bellerive => 620
  :pelican | :conch_cay => 540
  :pelican | :diamant   => 680
  :pelican | :esperance => 780
  :pelican | :frigate   => none
  :pelican | :galleon   => 940
  :pelican | :hermitage => 600
  :tern    | :anselm    => 620
  :tern    | :bellerive => 440
  :tern    | :conch_cay => none
  :tern    | :diamant   => 470
  :tern    | :esperance => 520
  :tern    | :frigate   => 380
  :tern    | :galleon   => 620
  :tern    | :hermitage => 420
}

// Each plane has one runway that it can't use, and the other plane can use that one.
claim every plane: Plane {
  Island.all.count(island => allowance(plane, island) is none) == 1
}

claim every island: Island {
  any plane: Plane { allowance(plane, island) is not none }
}

pub fn Plane.can_use(self, island: Island) -> Bool { allowance(self, island) is not none }

pub fn Plane.other(self) -> Plane {
  match self {
    :pelican => :tern
    :tern => :pelican
  }
}

pub fn Plane.minutes(self, from: Island, to: Island) -> Int {
  claim 0 < result <= 90

  // Five minutes, and then the fewest whole minutes that cover the distance.
  claim (result - 6) * @km_per_minute < from.kilometers_to(to) <= (result - 5) * @km_per_minute

  climb_and_circuit_minutes + from.kilometers_to(to).ceil_div(@km_per_minute)
}

pub fn Plane.burn(self, from: Island, to: Island) -> Int {
  claim 0 < result <= 270

  // Every claim about fuel calls this, so none of them would notice a change to it.
  claim result == @minutes(from, to) * @burn_per_minute

  @minutes(from, to) * @burn_per_minute
}

pub fn Plane.reserve(self) -> Int {
  claim result == 30 * @burn_per_minute

  reserve_minutes * @burn_per_minute
}

expect Plane.pelican.minutes(:anselm, :galleon) == 37
expect Plane.tern.minutes(:galleon, :anselm) == 29
expect Plane.pelican.burn(:anselm, :galleon) == 111
expect Plane.pelican.reserve() == 90 and Plane.tern.reserve() == 60
