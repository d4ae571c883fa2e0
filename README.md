# Island Hopper Day

A planning game for the terminal. You dispatch two small planes around eight invented islands, and
only two of those sell fuel. Order each plane's stops and seat the travelers under its flights. The
game works out the fuel, and fuel for later flights takes weight that people could have had now.
Then fly the day, and score for everyone who is home before the unlit strips close at sunset.

     Day 2: Fuel for later         16:15 to sunset 17:50         2 flights grounded
     Pelican from Anselm 8 seats ──────────  Tern from Galleon 5 seats ────────────
     16:15 A→B 16:36 ▒▒▒······· 703 kg free
    ▸16:46 B→C 17:11 ▒▒▒▒██████ 44 kg over
      └ 1 Laurent
     17:21 C→A 17:44 ▒▒▒███████ 79 kg over
      └ 1 Laurent 2 Lobsters

## Playing
It needs a UTF-8 terminal of at least 80 by 24.

    stet build
    tmp/main             # three days of lessons come first
    tmp/main --day 40    # any day from 1 to 365

| Key | What it does |
|-|-|
| ← → ↑ ↓ | Choose a plane, and one of its flights |
| a to h | Add a stop after that flight, by the island's first letter |
| 1 to 9 | Seat that party as far as its home, or let it off |
| x | Remove the stop |
| [ ] | Move the stop earlier or later |
| + - | Hold the flight 5 minutes more or less |
| u, r | Undo, or start the day over |
| Tab | Swap the chart for the runways' limits and flying times |
| Enter | Fly the day, or go to the first flight that's grounded |
| n, p | Go to the next or the previous day |
| ?, q | Help, quit |

To win the first day, type `b1a2`, →, `h3g4` and Enter. To have a party change planes, seat it on a
flight of each. A person who gets home scores 10, and a parcel 5. Every day can be won outright, and
once you've flown it, `s` shows one way. Nothing is saved when you quit.

## What's proved
Only a cleared plan can be flown or scored. For any day and any plan that's cleared:
- The planes fly the stops and riders that you chose.
- No takeoff is over the runway's weight, the seats or the tank.
- Every takeoff has the fuel to reach the next pump with the reserve, and no fuel comes aboard where
  none is sold. A plane lands at a pump with just its reserve, so no rider is displaced for nothing.
- A party is never on two planes at once, and all of its weight and seats count on each flight.
- A party boards only at its own island once it's ready, or where its last flight landed before this
  one leaves.
- No plane takes off from or lands on an unlit strip from sunset on.
- The points are those of the parties whose last flight lands at home before sunset, once each.

The flights' rules are checked each time that a plan is cleared, and the proof is that this check
passes exactly the plans that keep them. The proofs take the tables of islands and planes as given,
along with the flying times, burns and reserves that are worked out from them.

## What's only tested or checked
- **That every day can be won** is checked when the day is opened. Tests also win all 365 from the
  keyboard.
- **Flying times, fuel burns, turnarounds and waits** are compared with a separate model that flies
  thousands of plans a minute at a time.
- **Editing a route, undo, stars and everything on the screen** are only tested.

The rules are in src/fuel.stet, timetable.stet, journeys.stet, clearance.stet and score.stet.
