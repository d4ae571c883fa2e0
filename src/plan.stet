// What the player decides: each plane's stops in order, and who rides on the way to each. A plan
// may break any rule of flying, since it's only flown once it has been cleared.
import ./day { PartyId }
import ./islands { Island }
import ./planes { Plane }

// The minutes by which + and - change a wait, and in which answers wait. w can set any other wait.
pub const wait_step = 5

// Nobody could key in a wait this long. The bound is for an altered logbook, whose waits could
// otherwise overflow the day's times.
pub type Wait = Int where 0 <= it <= 1_000_000_000

// `wait` is the extra minutes that the plane spends on the ground before it leaves for `to`.
pub data Leg { to: Island, riders: List<PartyId> = [], wait: Wait = 0 }

pub data Route { legs: List<Leg> = [] }

pub data Plan { pelican: Route = Route {}, tern: Route = Route {} }

pub fn Plan.has_flights(self) -> Bool { @pelican.legs.size > 0 or @tern.legs.size > 0 }

pub fn Plan.route(self, plane: Plane) -> edit Route {
  match plane {
    :pelican => @pelican
    :tern => @tern
  }
}

// The base, and then where each leg lands.
pub fn Route.stops(self, base: Island) -> List<Island> { [base] + @legs.map(leg => leg.to) }

// Adds a stop on the way to `legs[at]`, or at the end. Whoever was on that leg stays aboard through
// the new stop.
pub fn Route.insert_stop(edit self, at: Size, island: Island) {
  require at <= @legs.size
  claim @legs.size == (old @legs).size + 1 and @legs[at].to == island
  claim every i, leg in old @legs {
    @legs[if i < at { i } else { i + 1 }].to == leg.to
  }

  // Nobody gets on or off at the new stop, and everyone does at the others as before.
  claim every id: PartyId { move_at(@legs, id, at + 1) == :stays }
  claim every id: PartyId {
    every stop in 0..=(old @legs).size {
      move_at(@legs, id, if stop <= at { stop } else { stop + 1 }) == move_at(old @legs, id, stop)
    }
  }

  if at == @legs.size { return @legs.push(Leg { to: island }) }
  @legs.insert(at, Leg { ..@legs[at], to: island })
  @legs[at + 1].wait = 0
}

// Takes out the stop where `legs[at]` lands. Those who were passing through it stay aboard, and
// those who got on or off there lose that leg, unless the stop beside it is on the same island.
pub fn Route.remove_stop(edit self, base: Island, at: Size) {
  require at < @legs.size
  claim @legs.size == (old @legs).size - 1
  claim every i, leg in @legs {
    leg.to == (old @legs)[if i < at { i } else { i + 1 }].to
  }

  claim every i, leg in @legs {
    if i != at {
      leg == (old @legs)[if i < at { i } else { i + 1 }]
    }
  }

  claim every id: PartyId {
    is_aboard(@legs, id, at)
      == if goes_nowhere(base, old @legs, at) {
        is_aboard(old @legs, id, at + 1)
      } else if goes_nowhere(base, old @legs, at + 1) {
        is_aboard(old @legs, id, at)
      } else {
        is_aboard(old @legs, id, at) and is_aboard(old @legs, id, at + 1)
      }
  }

  from = @stops(base)[at]
  removed = @legs.remove(at)
  if edit @legs.get(at) is some(onward) {
    onward.wait = removed.wait
    if removed.to == from { return }  // The onward flight is the same as before.
    if removed.to == onward.to {
      onward.riders = removed.riders
    } else {
      onward.riders.retain(id => removed.riders.has(id))
    }
  }
}

// Swaps the stops where `legs[at]` and the next leg land. Riders still get on and off at the same
// islands, apart from those who rode only from the one to the other, if that flight is gone.
pub fn Route.swap_stops(edit self, base: Island, at: Size) {
  require at + 1 < @legs.size
  claim @legs.size == (old @legs).size
  claim every i, leg in old @legs { @legs[swapped(i, at)].to == leg.to }

  // Each party gets on and off at the same stops, wherever those now come. One that got on at one
  // of the two and off at the other can't, and now does neither. But if the leg before or after now
  // flies between those islands, whoever rode only from the one to the other takes that.
  claim every id: PartyId {
    if rides_only(old @legs, id, at + 1) and stand_in(base, old @legs, at + 1) is some(same) {
      every i in 0..@legs.size {
        is_aboard(@legs, id, i) == (i == same or (i != at + 1 and is_aboard(old @legs, id, i)))
      }
    } else {
      every stop in 0..=@legs.size {
        move_at(@legs, id, swapped(stop, at + 1))
          == if at < stop <= at + 2 and needs_this_order(old @legs, id, at + 1) {
            :stays
          } else {
            move_at(old @legs, id, stop)
          }
      }
    }
  }

  (from, first) = (@stops(base)[at], @legs[at].to)
  arriving = copy @legs[at].riders
  between = copy @legs[at + 1]
  onward = if @legs.get(at + 2) is some(leg) { copy leg } else { Leg { to: between.to } }

  var riders = List<PartyId>()
  candidates = arriving + onward.riders
  for done, id in candidates {
    invariant every party: PartyId {
      riders.has(party)
        == (candidates[..done].has(party)
          and ((arriving.has(party) and onward.riders.has(party)) or not between.riders.has(party)))
    }

    passes_both = arriving.has(id) and onward.riders.has(id)
    if passes_both or not between.riders.has(id) { riders.push_unique(id) }
  }

  // A wait belongs to the island where it's spent.
  @legs[at + 1] = Leg { to: first, riders, wait: onward.wait }
  @legs[at].to = between.to
  if edit @legs.get(at + 2) is some(leg) { leg.wait = between.wait }

  // If either stop repeated the one beside it, the flight between them is still made.
  unseated = between.riders.filter(id => not arriving.has(id) and not onward.riders.has(id))
  if from == first {
    @legs[at].riders.extend(unseated)
  } else if edit @legs.get(at + 2) is some(leg) and leg.to == between.to {
    leg.riders.extend(unseated)
  }
}

// Seats a party on `legs[at]`, and keeps it aboard as far as its home if the route goes there.
pub fn Route.board(edit self, at: Size, id: PartyId, home: Island) {
  require at < @legs.size
  claim changes_only(id, old @legs, @legs)
  claim every i, leg in @legs {
    is_on_the_way = at <= i
      and (every j in at..i { @legs[j].to != home })
      and any j in i..@legs.size { @legs[j].to == home }
    leg.riders.has(id) == (i == at or is_on_the_way or is_aboard(old @legs, id, i))
  }

  further = @legs[at..].find_where(leg => leg.to == home) else 0
  for i in at..=at + further { @legs[i].riders.push_unique(id) }
}

// Lets a party off before `legs[at]`, which ends that ride.
pub fn Route.let_off(edit self, at: Size, id: PartyId) {
  require at < @legs.size
  claim changes_only(id, old @legs, @legs)
  claim every i, leg in @legs {
    is_that_ride = at <= i and every j in at..=i { is_aboard(old @legs, id, j) }
    leg.riders.has(id) == (is_aboard(old @legs, id, i) and not is_that_ride)
  }

  for i in at..@legs.size {
    if not @legs[i].riders.has(id) { break }
    @legs[i].riders.retain(rider => rider != id)
  }
}

// The rules of editing, as the claims above state them. Stop 0 is the base, and `legs[i]` flies
// from stop i to stop i + 1.

// What a party does at a stop. It stays either in its seat or off the plane.
type Move = gets_on | gets_off | stays

spec fn is_aboard(legs: [Leg], id: PartyId, i: Int) -> Bool {
  0 <= i < legs.size and legs[i].riders.has(id)
}

spec fn move_at(legs: [Leg], id: PartyId, stop: Int) -> Move {
  if is_aboard(legs, id, stop - 1) == is_aboard(legs, id, stop) { return :stays }
  if is_aboard(legs, id, stop) { :gets_on } else { :gets_off }
}

// The party gets on for this leg, and off at its end.
spec fn rides_only(legs: [Leg], id: PartyId, i: Int) -> Bool {
  move_at(legs, id, i) == :gets_on and move_at(legs, id, i + 1) == :gets_off
}

// The leg lands on the island that it leaves.
spec fn goes_nowhere(base: Island, legs: [Leg], i: Int) -> Bool {
  0 <= i < legs.size and legs[i].to == if i == 0 { base } else { legs[i - 1].to }
}

// The leg beside this one that flies between the same islands, once this one's stops are swapped.
spec fn stand_in(base: Island, legs: [Leg], i: Size) -> Int? {
  if goes_nowhere(base, legs, i - 1) { return i - 1 }
  if goes_nowhere(base, legs, i + 1) { i + 1 } else { none }
}

// Where a position goes when `first` and the next one trade places.
spec fn swapped(position: Int, first: Int) -> Int {
  if position == first { first + 1 } else if position == first + 1 { first } else { position }
}

// The party gets on at one of this stop and the next, and off at the other.
spec fn needs_this_order(legs: [Leg], id: PartyId, stop: Int) -> Bool {
  move_at(legs, id, stop) != :stays and move_at(legs, id, stop + 1) != :stays
}

// The stops, the waits and every other party's seats are as they were.
spec fn changes_only(id: PartyId, before: [Leg], after: [Leg]) -> Bool {
  after.size == before.size and every i, leg in before {
    after[i].to == leg.to and after[i].wait == leg.wait and every other: PartyId {
      if other != id { after[i].riders.has(other) == leg.riders.has(other) }
    }
  }
}
