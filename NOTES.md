# Notes

## Open questions
- **Does someone who lands at a lit airport after sunset score?** The spec scores "who gets home
  before the unlit airstrips close at sunset", so here they don't. The flight is allowed, and they
  are shown as home after dark.
- **What is the "next supply" of a plane that ends its day where no fuel is sold?** Here it's the
  nearest pump, which the plane must still be able to reach tomorrow with its reserve.
- **What happens to a plan that breaks a rule?** Here it stays on the board with the faulty flights
  marked, and can't be flown. The game never chooses whom to leave behind.

## Rules that must always hold
1. No plane takes off overweight: its fuel, people and parcels fit what that runway allows.
2. No plane takes off without the fuel to reach its next supply and still have its reserve, and
   fuel only comes aboard where it's sold.
3. A party is never split: it flies whole, and is never on two planes at once.
4. A connection counts only if the first plane lands before the second leaves the same island.
5. No plane uses an unlit airstrip from sunset on.
6. I score for everyone who gets home before sunset, once each, and for nobody else.
7. Every day can be won: there's a plan that gets everyone home.
