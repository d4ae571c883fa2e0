// What the player decides: each plane's stops in order, and who rides on the way to each. A plan
// may break any rule of flying, since it's a draft until it has been cleared.
import ./day { PartyId }
import ./islands { Island }
import ./planes { Plane }

// A wait is changed by this many minutes at a time.
pub const wait_step = 5

// `wait` is the extra minutes that the plane spends on the ground before it leaves for `to`.
pub data Leg { to: Island, riders: List<PartyId> = [], wait: Size = 0 }

pub data Route { legs: List<Leg> = [] }

pub data Plan { pelican: Route = Route {}, tern: Route = Route {} }

pub fn Plan.route(self, plane: Plane) -> edit Route {
  match plane {
    :pelican => @pelican
    :tern => @tern
  }
}

// The base, and then where each leg lands.
pub fn Route.stops(self, base: Island) -> List<Island> { [base] + @legs.map(leg => leg.to) }

// Adds a stop on the way to `legs[at]`, or at the end. Whoever was on that leg stays aboard through
// the new stop.
pub fn Route.insert_stop(edit self, at: Size, island: Island) {
  require at <= @legs.size

  if at == @legs.size { return @legs.push(Leg { to: island }) }
  @legs.insert(at, Leg { ..@legs[at], to: island })
  @legs[at + 1].wait = 0
}

// Takes out the stop where `legs[at]` lands. Those who were passing through it stay aboard, and
// those who got on or off there lose that leg.
pub fn Route.remove_stop(edit self, at: Size) {
  require at < @legs.size

  removed = @legs.remove(at)
  if edit @legs.get(at) is some(onward) {
    onward.riders.retain(id => removed.riders.has(id))
    onward.wait = removed.wait
  }
}

// Swaps the stops where `legs[at]` and the next leg land. Riders still get on and off at the same
// islands, apart from those who rode only from the one to the other.
pub fn Route.swap_stops(edit self, at: Size) {
  require at + 1 < @legs.size

  arriving = copy @legs[at].riders
  between = copy @legs[at + 1]
  onward = if @legs.get(at + 2) is some(leg) { copy leg } else { Leg { to: between.to } }

  var riders = List<PartyId>()
  for id in arriving + onward.riders {
    passes_both = arriving.has(id) and onward.riders.has(id)
    if passes_both or not between.riders.has(id) { riders.push_unique(id) }
  }

  // A wait belongs to the island where it's spent.
  @legs[at + 1] = Leg { to: @legs[at].to, riders, wait: onward.wait }
  @legs[at].to = between.to
  if edit @legs.get(at + 2) is some(leg) { leg.wait = between.wait }
}

// Seats a party on `legs[at]`, and keeps it aboard as far as its home if the route goes there.
pub fn Route.board(edit self, at: Size, id: PartyId, home: Island) {
  require at < @legs.size

  further = @legs[at..].find_where(leg => leg.to == home) else 0
  for i in at..=at + further { @legs[i].riders.push_unique(id) }
}

// Lets a party off before `legs[at]`, which ends that ride.
pub fn Route.let_off(edit self, at: Size, id: PartyId) {
  require at < @legs.size

  for i in at..@legs.size {
    if not @legs[i].riders.has(id) { break }
    @legs[i].riders.retain(rider => rider != id)
  }
}
