// The first three days, each of which teaches one thing.
import ./day { Day, Party, Time, at }
import ./islands { Island }
import ./plan { Leg, Plan, Route }
import ./puzzle { Puzzle }

pub fn first_rounds() -> Puzzle {
  opens = at(16, 45)
  Puzzle {
    title: "First rounds",
    brief: "Press b to send Pelican to Bellerive, and 1 to seat party 1 on that flight. "
      + "Press → for Tern. When everyone has a way home, press Enter to fly the day.",
    day: day_of(opens, at(17, 50), [
      party("Baptiste", 3, 250, :anselm, :bellerive, opens),
      party("Okoro", 2, 165, :bellerive, :anselm, opens),
      party("Mail", 0, 40, :galleon, :hermitage, opens),
      party("Dr Singh", 1, 80, :hermitage, :galleon, opens),
    ]),
    answer: plan_of(
      [Leg { to: :bellerive, riders: [0] }, Leg { to: :anselm, riders: [1] }],
      [Leg { to: :hermitage, riders: [2] }, Leg { to: :galleon, riders: [3] }],
    ),
  }
}

pub fn fuel_for_later() -> Puzzle {
  opens = at(16, 15)
  Puzzle {
    title: "Fuel for later",
    brief: "Only Anselm and Galleon sell fuel, so fuel for later flights weighs on earlier "
      + "ones. If a flight is too heavy, try moving its stop with [ and ].",
    day: day_of(opens, at(17, 50), [
      party("Laurent", 5, 430, :bellerive, :anselm, opens),
      party("Lobsters", 0, 30, :conch_cay, :anselm, opens),
      party("Da Silva", 3, 290, :hermitage, :galleon, opens),
      party("Mail", 0, 30, :frigate, :galleon, opens),
    ]),
    answer: plan_of(
      [
        Leg { to: :conch_cay },
        Leg { to: :bellerive, riders: [1] },
        Leg { to: :anselm, riders: [0, 1] },
      ],
      [
        Leg { to: :frigate },
        Leg { to: :hermitage, riders: [3] },
        Leg { to: :galleon, riders: [2, 3] },
      ],
    ),
  }
}

pub fn change_of_plane() -> Puzzle {
  opens = at(16, 0)
  Puzzle {
    title: "A change of plane",
    brief: "Only Pelican can use Conch Cay and only Tern can use Frigate, so party 1 must "
      + "change planes. Press w to hold a flight until its riders are there.",
    day: day_of(opens, at(17, 50), [
      party("Marchand", 2, 170, :conch_cay, :frigate, opens),
      party("Joseph", 3, 260, :galleon, :anselm, opens),
      party("Ice", 0, 180, :anselm, :conch_cay, opens),
      party("Steel band", 6, 590, :anselm, :galleon, at(17, 10)),
    ]),
    answer: plan_of(
      [
        Leg { to: :conch_cay, riders: [2] },
        Leg { to: :anselm, riders: [0] },
        Leg { to: :galleon, riders: [3], wait: 5 },
      ],
      [Leg { to: :anselm, riders: [1] }, Leg { to: :frigate, riders: [0], wait: 20 }],
    ),
  }
}

fn day_of(opens: Time, sunset: Time, parties: [Party]) -> Day {
  Day { opens, sunset, pelican_base: :anselm, tern_base: :galleon, parties }
}

fn party(name: Str, people: u8, weight: u16, from: Island, home: Island, ready: Time) -> Party {
  Party { name, people, weight, from, home, ready }
}

fn plan_of(pelican: [Leg], tern: [Leg]) -> Plan {
  Plan { pelican: Route { legs: pelican }, tern: Route { legs: tern } }
}
