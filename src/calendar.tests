import codec
import sha256
import ./clearance
import ./day { clock }
import ./plan { wait_step }
import ./planes { Plane }
import ./puzzle { wins }
import ./score
import ./timetable { Timetable }

test "every day of the year can be won, and its parties make sense" {
  set_time_limit(120s)
  for number in 1..=last_day {
    puzzle = puzzle_for(number)
    expect clearance.clear(puzzle.day, puzzle.answer) is not none
    flights = Timetable(puzzle.day, puzzle.answer).flights()
    for id, party in puzzle.day.parties {
      expect score.outcome(puzzle.day, flights, id) is :home(_)
      expect party.from != party.home and party.weight > 0 and party.ready >= puzzle.day.opens
    }

    expect Set.of(puzzle.day.parties.map(party => party.name)).size == puzzle.day.parties.size
  }
}

test "a day is the same each time, and differs from the next" {
  expect puzzle_for(40) == puzzle_for(40) and puzzle_for(40).day != puzzle_for(41).day
}

// All that a player is told about a day's work.
fn listing(puzzle: Puzzle) -> Text {
  today = puzzle.day
  var text = "{puzzle.title}, {clock(today.opens)} to {clock(today.sunset)}, "
    + "from {today.pelican_base.title} and {today.tern_base.title}"
  for party in today.parties {
    text.add("\n{party.name} ×{party.people} {party.weight} kg, ")
    text.add("{party.from.title} to {party.home.title} from {clock(party.ready)}")
  }

  text
}

test "day 40 is the same for everyone" {
  expect listing(puzzle_for(40)) == """
    End of term, 15:10 to 18:00, from Anselm and Galleon
    Vaccines ×0 25 kg, Esperance to Bellerive from 15:10
    Gumbs ×1 80 kg, Diamant to Anselm from 15:10
    Ramdin ×2 200 kg, Anselm to Esperance from 15:10
    Baptiste ×1 90 kg, Galleon to Bellerive from 15:10
    Joseph ×3 275 kg, Galleon to Conch Cay from 15:10
    Marchand ×2 190 kg, Galleon to Anselm from 15:10
    Farrell ×4 280 kg, Esperance to Anselm from 15:10
    Isaacs ×1 70 kg, Conch Cay to Esperance from 15:45
    Alleyne ×1 95 kg, Esperance to Galleon from 15:30
    """
}

// Players compare days by number, so mend a change that fails here, and leave the digest alone. A
// day depends on its seed, the tables, the rules and each draw that the generator makes.
test "every day of the year is the same for everyone" {
  set_time_limit(120s)
  var year = sha256.Sha256.new()
  for number in 1..=last_day { year.add("{listing(puzzle_for(number))}\n\n") }
  expect codec.hex(year.digest())
    == "700e9031c6f1cc8e09292d7fb53290055ce8ec64ff7d4715025a490b226a88a2"
}

test "the days get busier" {
  expect [1, 4, 6, 8, 365].map(number => puzzle_for(number).day.parties.size) == [4, 5, 7, 9, 9]
}

test "the answer to each made-up day has a change of plane, and two from the tenth day on" {
  set_time_limit(120s)
  for number in 4..=last_day {
    answer = puzzle_for(number).answer
    by_pelican = Set.of(answer.pelican.legs.flat_map(leg => leg.riders))
    by_tern = Set.of(answer.tern.legs.flat_map(leg => leg.riders))
    expect by_pelican.intersection(by_tern).size == if number < 10 { 1 } else { 2 }
  }
}

test "a busy day's travelers use at least six islands" {
  set_time_limit(120s)
  for number in 5..=last_day {
    parties = puzzle_for(number).day.parties
    expect Set.of(parties.map(party => party.from) + parties.map(party => party.home)).size >= 6
  }
}

// Some flight of the answer could wait less, and the day would still be won.
fn waits_needlessly(puzzle: Puzzle) -> Bool {
  for plane in Plane.all {
    for i, leg in puzzle.answer.route(plane).legs {
      for shorter in 0..leg.wait by wait_step {
        var hurried = copy puzzle.answer
        hurried.route(plane).legs[i].wait = shorter
        if wins(puzzle.day, hurried) { return true }
      }
    }
  }

  false
}

test "an answer waits only where it has to, and no longer" {
  set_time_limit(120s)
  numbers = List.filled_by(last_day, i => i + 1)
  expect numbers.filter(number => waits_needlessly(puzzle_for(number))) == []
}
