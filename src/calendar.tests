import ./clearance
import ./score
import ./timetable { Timetable }

test "every day of the year can be won, and its parties make sense" {
  set_time_limit(120s)
  for number in 1..=last_day {
    set = puzzle_for(number)
    expect clearance.clear(set.day, set.answer) is not none
    flights = Timetable(set.day, set.answer).flights()
    for id, party in set.day.parties {
      expect score.outcome(set.day, flights, id) is :home(_)
      expect party.from != party.home and party.weight > 0 and party.ready >= set.day.opens
    }

    expect Set.of(set.day.parties.map(party => party.name)).size == set.day.parties.size
  }
}

test "a day is the same each time, and differs from the next" {
  expect puzzle_for(40) == puzzle_for(40) and puzzle_for(40).day != puzzle_for(41).day
}

test "the days get busier" {
  expect [1, 4, 6, 8, 365].map(number => puzzle_for(number).day.parties.size) == [4, 5, 7, 9, 9]
}

test "the answer to a made-up day includes a change of plane" {
  answer = puzzle_for(each(4..20)).answer
  by_pelican = Set.of(answer.pelican.legs.flat_map(leg => leg.riders))
  expect answer.tern.legs.any(leg => leg.riders.any(id => by_pelican.has(id)))
}

test "a busy day's travelers use at least six islands" {
  parties = puzzle_for(each(5..30)).day.parties
  expect Set.of(parties.map(party => party.from) + parties.map(party => party.home)).size >= 6
}

test "an answer waits only where it has to" {
  set = puzzle_for(each(4..30))
  for i, leg in set.answer.pelican.legs {
    var hurried = copy set.answer
    hurried.pelican.legs[i].wait = 0
    expect leg.wait == 0 or clearance.clear(set.day, hurried) is none
  }
}
