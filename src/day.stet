// A day's work: its hours, where the planes start and who wants to travel.
import ./islands { Island }
import ./planes { Plane }

// Minutes since midnight.
pub type Time = Int

pub fn at(hour: Int, minute: Int) -> Time { hour * 60 + minute }

pub fn clock(time: Time) -> Text { "{(time / 60 % 24).zero_pad(2)}:{(time % 60).zero_pad(2)}" }

// People who travel together, or a parcel, which is a party of no people. `weight` includes bags.
pub data Party { name: Text, people: u8, weight: u16, from: Island, home: Island, ready: Time }

// A position in a day's `parties`.
pub type PartyId = Size

// A plane starts its day at a pump.
pub type Base = Island where it.sells_fuel

pub data Day {
  opens: Time,
  sunset: Time,
  pelican_base: Base,
  tern_base: Base,
  parties: List<Party>,
}

pub fn Day.base(self, plane: Plane) -> Base {
  match plane {
    :pelican => @pelican_base
    :tern => @tern_base
  }
}

expect clock(at(9, 5)) == "09:05" and clock(at(24, 30)) == "00:30"
