// What the player decides: each plane's stops in order, and who rides on the way to each. A plan
// may break any rule of flying, since it's a draft until it has been cleared.
import ./day { PartyId }
import ./islands { Island }
import ./planes { Plane }

// `wait` is the extra minutes that the plane spends on the ground before it leaves for `to`.
pub data Leg { to: Island, riders: List<PartyId> = [], wait: Size = 0 }

pub data Route { legs: List<Leg> = [] }

pub data Plan { pelican: Route = Route {}, tern: Route = Route {} }

pub fn Plan.route(self, plane: Plane) -> edit Route {
  match plane {
    :pelican => @pelican
    :tern => @tern
  }
}

// The base, and then where each leg lands.
pub fn Route.stops(self, base: Island) -> List<Island> { [base] + @legs.map(leg => leg.to) }
