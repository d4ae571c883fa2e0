# Island Hopper Day

This is a planning game for the terminal. You dispatch two small planes, Pelican and Tern, around
eight invented islands, to get everyone home before the unlit airstrips close at sunset. Only two
islands sell fuel, so the fuel for later flights takes weight that people could have had now. There
are 365 days to play, and every one can be won outright. The first three are lessons.

## Playing a day
The game needs a UTF-8 terminal of at least 80 by 24.

    stet build
    tmp/main                  # day 1 at first, and then the day last open
    tmp/main --day 40         # any day from 1 to 365
    tmp/main --logbook FILE   # save there, in place of ~/.island-hopper

You order each plane's stops and seat parties of travelers on its flights, and the game works out
the times and the fuel. Try this in a new game:

1. Type `b1a2`. Pelican takes party 1 to Bellerive, and brings party 2 back to Anselm.
2. Press → to choose Tern, and type `h3g4` to carry the other two.
3. Press Enter to fly the day, and again to skip to the score, which is "★★★  65 of 65 points".
4. Press `n` for day 2, and type `bca2`, ↑ and `1`. The top of the screen now looks like this:

```
 Day 2: Fuel for later         16:15 to sunset 17:50         2 flights grounded
 Pelican from Anselm 8 seats ──────────  Tern from Galleon 5 seats ────────────
 16:15 A→B 16:36 ▒▒▒······· 703 kg free
▸16:46 B→C 17:11 ▒▒▒▒██████ 44 kg over
  └ 1 Laurent
 17:21 C→A 17:44 ▒▒▒███████ 79 kg over
  └ 1 Laurent 2 Lobsters
```

Each bar is the weight that a runway allows, shared by fuel (▒) and riders (█). A flight that breaks
a rule stays on the board as grounded, and you can't fly the day until you've mended it. Here, press
`[` to visit Conch Cay first, and both parties fit.

| Key | What it does |
|-|-|
| ← → ↑ ↓ | Choose a plane, and one of its flights |
| a to h | Add a stop after that flight, by the island's first letter |
| 1 to 9 | Seat that party as far as its home, or let it off |
| x | Remove the stop |
| [ ] | Move the stop earlier or later |
| w | Hold the flight until its riders are there, to the minute |
| + - | Hold the flight 5 minutes more or less |
| u, r | Undo, or start the day over |
| m | Put the day's best plan back on the board, if it has any flights |
| Tab | Swap the chart for the runways' limits and flying times |
| Enter | Fly the day, or go to the first flight that's grounded |
| n, p | Go to the next or the previous day |
| y | See the year. ← → move a day, ↑ ↓ a month, Tab finds a day left to win, and Enter opens it |
| ?, q | Show the help, or quit |

Moving a stop can drop a seat and a wait, so take back a `[` with `u`, and not with `]`.

A person who gets home scores 10, and a parcel 5. Once you've flown a day, `s` shows a way to win
it, but the day then earns no more stars.

### Waiting
Some parties aren't ready when the day opens, and `w` holds a flight for them. To have a party change
planes, seat it on a flight of each, and press `w` on the second. Neither `w` nor the game's advice
waits for a flight whose plane can't use one of its runways. Both do wait for one that's grounded
for its weight, its seats or the like.

If the game says that the other plane leaves "too soon", press `w` on that plane's flight. It says
"too soon" even where `w` helps by shortening that plane's wait.

## The logbook
Each change is saved before it's shown, so you can quit, press Ctrl-C or be cut off at any time. For
each day, the logbook keeps the plan on the board, your best points with the first plan that earned
them, and whether you've seen the answer. Undo doesn't reach into earlier runs.

A missing file starts a fresh year. The game won't start, and leaves the file alone, if it's
unreadable, damaged, not a logbook, in a missing folder or in use by another game.

If a save fails, every screen says "Not saved" until one works, and you can play on. Each change
tries again, and so does `q`, which asks before it loses anything. Ctrl-C doesn't ask.

A save also fails if something else has changed the file, as when you copy in a backup. The game
says so, and leaves the file alone. Restart to play on it, or move it away to save the game that
you're in.

The logbook has these limits:
- Another program's change can be lost if it comes in the instant between a save's check and its
  replacing the file. Another game's can't, since their saves take turns.
- The check goes by the file's bytes, so an exact copy counts as the game's own. If the disk fails
  both a save and the look after it, so does a copy of what that save tried to write.
- Its checksum is against damage, and not cheating. A logbook that's forged to list one party
  millions of times can stall the game.

## What is proved
The proofs take the tables of islands and planes as given. They're about the values that the game
works out, and stop short of reading keys and drawing screens. They don't rule out a panic.

A plan is checked each time before it's flown or scored, and that check is proved to pass exactly
the plans that keep the rules of flying. In any plan that passes:
- The planes fly the stops and riders that you chose. Each leaves when the day opens, and then 10
  minutes after each landing, plus any wait. A flight takes 5 minutes, plus the time for its distance.
- No takeoff is over the runway's weight, the seats or the tank, and no plane uses an unlit strip
  from sunset on.
- Every takeoff has just the fuel to reach the next pump with 30 minutes in reserve, and no fuel
  comes aboard where none is sold.
- A party flies whole, and is never on two planes at once. It boards only at its own island once
  it's ready, or where its last flight has already landed.
- Just the parties whose last flight lands at home before sunset get a ✓, and each scores once. Half
  of the points earn one star and three quarters two, and three mean that everyone got home.

While you plan:
- A flight's fault, free weight and fuel for later are right to the kilogram. A fault that says where
  a party will be supposes that it makes its other flights.
- A party gets a ✓ only if it gets home before sunset on flights that have no fault.
- When a stop is added or moved, each party gets on and off at the same stops, unless it got on at
  one of two swapped stops and off at the other. Removing a stop keeps aboard just those who were
  passing through, and changes no other flight's riders. Where two stops in a row were on one island,
  a party also keeps its seat if its flight is still made.
- Seating a party takes it as far as its home, or for one flight if its home isn't ahead. Letting it
  off ends that ride. Neither changes a stop, a wait or anyone else's seat.
- `w` changes only the selected flight's wait. If it sets one, a minute less would leave a rider
  behind.
- `s` puts a winning plan on the board, and no other edit but `x`, `r` or `u` empties it.
- A day's best is the score of its kept plan, which keeps the rules of flying. Only flying for a
  higher score replaces it, and nothing does once the answer has been shown.

In the logbook:
- Nothing that it keeps is lost by turning it into bytes and back, or by opening another day.
- Each day is checked as it's read. It's accepted exactly if its riders are that day's travelers, and
  its best plan keeps the rules of flying and earns the points that it lists.
- A file is only ever replaced whole, by way of a hidden one, and only after the check for someone
  else's change has passed.
- Apart from saving, the game touches only your logbook and the FILE.lock beside it. This is about
  names, and isn't enforced as the game runs, since package.stet can't name the lock and so says
  `may edit anything`.

## What is only tested
- **The days.** That a day can be won is checked each time that it's opened, and tests win all 365
  from the keyboard. They also check the tables, that each day is the same for everyone, and that no
  answer waits more five-minute steps than it must. Each answer after the lessons has a change of
  plane, though most of those days can be won without one.
- **Waiting.** That the rider whom `w` waits for makes the flight is checked on every press, supposing
  that it makes its other flights. That `w` waits at all, and for just the riders that it should, is
  tested against a separate, slow model. So is the advice.
- **The screens.** The board, the load and fuel lines, the travelers, the airfields, the radio and the
  results are compared with that model on generated plans, and the radio's calls are tried at many
  widths. The chart, the help, the year and the wording of other faults have only examples.
- **The keys.** Tests cover what each key does, undo, where a wait goes when its stop moves, keeping
  each day's stars as the days turn, and asking before you quit.
- **Saving.** Tests on a simulated machine use kills, power cuts, a failing disk, links and two games
  at once. They check that each change reaches the logbook and no other file, that the next game
  opens it, that a failed save says so, and that someone else's change is noticed and left alone.
- **Opening a logbook.** Tests cover each refusal to start, a logbook from before there was a `w`, and
  that altering any byte of one doesn't crash the game.

## The code
The rules of flying are in src/fuel.stet, timetable.stet, journeys.stet, clearance.stet and
score.stet. Editing is in plan.stet and desk.stet, and waiting in hold.stet and advice.stet. A save
starts in pass.stet and ends in storage.stet. A module's tests are beside it, the slow model is in
model.tests, and NOTES.md has the finer rules. To check a change, run `stet prove --thorough` and
`stet test --thorough --scripts`.
