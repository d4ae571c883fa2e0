# Notes

## Open questions
- **Does someone who lands at a lit airport after sunset score?** The spec scores "who gets home
  before the unlit airstrips close at sunset", so here they don't. The flight is allowed, and they
  are shown as home after dark.
- **What is the "next supply" of a plane that ends its day where no fuel is sold?** Here it's the
  nearest pump, which the plane must still be able to reach tomorrow with its reserve.
- **What happens to a plan that breaks a rule?** Here it stays on the board with the faulty flights
  marked, and can't be flown. The game never chooses whom to leave behind.
- **Should a made-up day need a change of plane?** Here its answer has one, and its advice says to
  look for one, but at least 283 of the 362 can be won outright without any, among them days 4 and
  365. Requiring one would replace those days, which are meant to stay the same for everyone.

## Rules that must always hold
1. No plane takes off overweight: its fuel, people and parcels fit what that runway allows.
2. No plane takes off without the fuel to reach its next supply and still have its reserve, and
   fuel only comes aboard where it's sold.
3. A party is never split: it flies whole, and is never on two planes at once.
4. A connection counts only if the first plane lands before the second leaves the same island.
5. No plane uses an unlit airstrip from sunset on.
6. I score for everyone who gets home before sunset, once each, and for nobody else.
7. Every day can be won: there's a plan that gets everyone home.

## Other rules
- Both planes start at a pump when the day opens. The reserve is 30 minutes of flying.
- A plane spends 10 minutes at each stop, fueling included, and only waits longer if it's told to.
- A party can change planes in one minute, but not in none. Some aren't ready when the day opens.
- Each flight is judged as if its riders made their other flights. So one wrong seat can mark a
  party's other flights too, and mending it clears them.
- The game advises waiting for the other plane only if the party can really come on it.
- A parcel is a party that needs no seat. Each plane has one runway that it can't use.
- A strip is closed in the minute of sunset itself, and getting home in that minute is too late.
  Lit airports never close.
- A party that's left partway, or carried on past its home, scores nothing and costs nothing.
- Half of a day's points earn one star, three quarters two, and all of them three. A day keeps its
  best stars, and earns no more once its answer has been shown.
- Adding, removing or moving a stop keeps riders on between the same stops where it can, and takes
  them off the legs where it can't. Of two stops in a row on one island, either will do. A party
  that left the plane between two stops stays aboard when those are swapped.
- A wait stays with the stop where it's spent, and is dropped if that's removed or becomes the last.
- A party whose home isn't later on the route is seated for just the selected flight.
- q asks first if any day has a change to undo, or has scored. Ctrl-C doesn't ask.
- A day is the same for everyone, and day 1 follows day 365.
- A day's answer waits no longer than it has to, and on a made-up day it has a change of plane.
- The radio brings a party home only on the landing that ends its day there, and says so if that's
  after dark.
