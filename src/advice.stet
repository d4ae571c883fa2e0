// Chooses what to advise the player when a party misses a flight. status.stet puts it into words.
import ./day { PartyId }
import ./hold { Hold }
import ./journeys { Miss }
import ./timetable { Flight, Timetable }

pub type Advice =
  // Press w on the missed flight, since this one brings the party after it has left.
  | wait_for(Flight)
  // Press w on this flight of the other plane's, which may lengthen its wait or shorten it.
  | hold(Flight)
  | wait_until_ready
  // By the time that the party is ready, it's seated on a flight of the other plane that has left.
  | let_off_first

// `missed` is the leg that the party misses. Returns none if there's nothing to advise.
pub fn choose(missed: Hold, id: PartyId, miss: Miss) -> Advice? {
  planned = Timetable(missed.day, missed.plan)
  flight = missed.flight_in(planned)

  // If the other plane brings them here too late, that says more than where they are meanwhile.
  feeders = journeys.checked_feeders(flight, missed.day.parties[id], id, planned.flights())
  if feeders.first_where(feeder => feeder.lands >= flight.leaves) is some(late) {
    return :wait_for(late)
  }

  if miss is :not_ready(_) {
    return if missed.waits_for(id).is_empty() { :let_off_first } else { :wait_until_ready }
  }

  :hold(try flight_to_hold(missed, id, planned))
}

// The party's first flight on the other plane on which w gets it aboard both that and `missed`.
fn flight_to_hold(missed: Hold, id: PartyId, planned: Timetable) -> Flight? {
  (plane, party) = (missed.plane.other(), missed.day.parties[id])
  flights = planned.flights()
  for at, flight in planned.flown_by(plane) {
    if not flight.carries(id) { continue }
    held = Hold { ..missed, plane, at }
    if held.connects_with(missed.flight_in(planned), id) { return flight }

    // If the party misses this flight, holding a later one can't help.
    if journeys.miss(flight, party, id, flights) is not none { break }
  }

  none
}
