# Island Hopper Day

A planning game for the terminal. You dispatch two small planes around eight invented islands, and
only two of those sell fuel. Order each plane's stops and seat the travelers under its flights. The
game works out the fuel, and fuel for later flights takes weight that people could have had now.
Then fly the day, and score for everyone who is home before the unlit strips close at sunset.

     Day 2: Fuel for later         16:15 to sunset 17:50         2 flights grounded
     Pelican from Anselm 8 seats ──────────  Tern from Galleon 5 seats ────────────
     16:15 A→B 16:36 ▒▒▒······· 703 kg free
    ▸16:46 B→C 17:11 ▒▒▒▒██████ 44 kg over
      └ 1 Laurent
     17:21 C→A 17:44 ▒▒▒███████ 79 kg over
      └ 1 Laurent 2 Lobsters

## Playing
It needs a UTF-8 terminal of at least 80 by 24.

    stet build
    tmp/main                  # the day last open; three days of lessons come first
    tmp/main --day 40         # any day from 1 to 365
    tmp/main --logbook FILE   # keep the year there, in place of ~/.island-hopper

| Key | What it does |
|-|-|
| ← → ↑ ↓ | Choose a plane, and one of its flights |
| a to h | Add a stop after that flight, by the island's first letter |
| 1 to 9 | Seat that party as far as its home, or let it off |
| x | Remove the stop |
| [ ] | Move the stop earlier or later |
| w | Hold the flight until its riders are there, to the minute |
| + - | Hold the flight 5 minutes more or less |
| u, r | Undo, or start the day over |
| m | Put the day's best plan back on the board, if it has any flights |
| Tab | Swap the chart for the runways' limits and flying times |
| Enter | Fly the day, or go to the first flight that's grounded |
| n, p | Go to the next or the previous day |
| y | See the year. ← → move a day, ↑ ↓ a month, Tab finds a day left to win, and Enter opens it |
| ?, q | Help, quit |

To win the first day, type `b1a2`, →, `h3g4` and Enter. To have a party change planes, seat it on a
flight of each, and press `w` on the second. A person who gets home scores 10, and a parcel 5. Every
day can be won outright, and once you've flown it, `s` shows one way.

`w` doesn't wait for a flight to or from a runway that its plane can't use, and nor are you advised
to. A flight that's grounded for any other reason, such as its weight or seats, is still waited for.

## The logbook
Each change is saved as you make it, so you can quit, press Ctrl-C or be cut off at any time. For
each day, the logbook keeps the plan on the board, your best points with the first plan that earned
them, and whether you've seen the answer. Undo doesn't reach into earlier runs.

A missing file starts a fresh year. The game won't start, and leaves the file alone, if it's
unreadable, damaged, not a logbook, in a missing folder or in use by another game. If a save fails,
the screen says "Not saved" and you can play on. Each change tries again, and so does `q`, which
asks before it loses anything.

A save also fails if it finds anything there but what this game last read or wrote, such as a backup
that you've copied in. It says so, and leaves that alone. Restart to play on the new file, or move it
away to save the game that you're in, since a missing logbook is written afresh. Two limits remain:
- The check comes just before the new file takes the old one's place, so another program's change in
  that instant can still be lost. Another game's can't, since their saves take turns.
- It goes by the file's bytes, so an exact copy counts as the game's own. If the disk fails both a
  save and the look after it, so does a copy of what that save tried to write.

## What's proved
Only a cleared plan can be flown or scored. For any day and any plan that's cleared:
- The planes fly the stops and riders that you chose. Each leaves when the day opens, and then 10
  minutes after each landing, plus any wait. A flight takes 5 minutes, plus the time to cover its
  distance.
- No takeoff is over the runway's weight, the seats or the tank.
- Every takeoff has the fuel to reach the next pump with 30 minutes in reserve, and no fuel comes
  aboard where none is sold. A plane reaches a pump with just its reserve, so no rider is displaced
  for nothing.
- A party is never on two planes at once, and all of its weight and seats count on each flight.
- A party boards only at its own island once it's ready, or where its last flight landed before this
  one leaves.
- No plane takes off from or lands on an unlit strip from sunset on.
- The points are those of the parties whose last flight lands at home before sunset, once each.
  Those are exactly the parties that get a ✓.
- Half of the points earn one star and three quarters two, and three mean that everyone got home.

The flights' rules are checked each time that a plan is cleared, and the proof is that this check
passes exactly the plans that keep them.

For any plan at all:
- The fault that's found with a flight is true of it, down to the kilograms over. Where it says that
  a party will be, it supposes that they make the other flights that you seated them on.
- A flight's free weight is what its runway allows, less its fuel and riders. Its fuel for later is
  just what the later flights burn on the way to a pump.
- A party gets a ✓ only if it gets home before sunset on flights that have no fault.
- When a stop is added or moved, each party gets on and off at the same stops, unless it got on at
  one of two swapped stops and off at the other. Removing a stop keeps aboard just those who were
  passing through it, and changes no other flight's riders. Where two stops in a row were on one
  island, a party also keeps its seat if its flight is still made.
- Seating a party takes it as far as its home, or for one flight if its home isn't ahead. Letting it
  off ends that ride. Neither changes a stop, a wait or anyone else's seat.
- `w` changes nothing in the plan but the selected flight's wait, and wastes no minute: if it sets a
  wait, a minute less would leave a rider behind. That this rider makes the flight is checked on
  every press, supposing that they make their other flights. That `w` waits at all, and long enough
  for the other riders, is only tested.
- `m` never empties the board, and nor does any edit but `x`, `r` or `u`. `s` puts a winning plan
  in place of yours.
- A day's best score is raised only by flying a cleared plan, never drops, and stays as it is once
  the answer has been shown. It's always the score of the kept plan, which is cleared, and which
  only a higher score replaces.

For the logbook:
- It holds the open day, and every day's plan, best and whether its answer was seen. Turning those
  into bytes and back loses nothing, and neither does opening another day. That those bytes are what
  each save writes, and what the next game reads and accepts, is only tested.
- Each day in it is checked as it's read. The day is accepted exactly if its riders are that day's
  travelers, and its best plan is cleared and earns the points that it lists.
- The file is only ever replaced whole. That a failed save shows "Not saved" is only tested.
- Every save first asks whether what it would replace is the game's own, and stops if it isn't. That
  the answer is right, and that a link is left alone, is only tested.
- The game opens only the logbook that you named, or else ~/.island-hopper, and locks the FILE.lock
  beside it. It touches a file otherwise only when it saves, by way of a hidden file. That the file
  which a save reads and replaces is the logbook is only tested.

That last rule is about names, and isn't enforced as the game runs: package.stet says
`may edit anything`, since a limit can't name the lock beside `--logbook`'s file.

The proofs take the tables of islands and planes as given. They're about the values that the game
works out, and stop short of reading keys and drawing screens. They don't rule out a panic.

## What's only tested or checked
- **That every day can be won** is checked when the day is opened. Tests also win all 365 from the
  keyboard.
- **The tables** are written out a second time in tests, with every flying time.
- **That a day is the same for everyone** is tested by a digest of all 365. So a change to the
  tables or the generator that alters any day fails a test.
- **The answers** are all tested to wait no more five-minute steps than they have to, and each
  made-up one to have a change of plane. Most of those days can also be won without one.
- **That `w` waits for every rider that it can,** and for no flight that they'd miss or that has
  no runway, is tested against a model that tries every minute, on thousands of plans. All 365 days
  are also won with `w` in place of their answers' waits.
- **The screens** are read for hundreds of drawn plans, and compared with a separate model that
  flies a day a minute at a time. That covers the board, the load and fuel lines, the travelers'
  marks, the radio, the results, the airfields, and the advice to wait for the other plane or to
  hold it. The chart, the help and the wording of other faults have only examples. The model also
  checks the times, fuel and points of thousands of plans.
- **That a call keeps its ending,** such as "after dark", is tested with drawn names and widths.
- **Keys, undo, where a wait goes when its stop moves, keeping each day's stars** as the days turn,
  **and asking before you quit** are tested, mostly with drawn keys and routes.
- **That each change is saved before it's shown** is tested with drawn keys, and on a simulated
  machine with kills, power cuts and a failing disk partway through saves. The refusals to start,
  keeping a second game out, and leaving every other file as it was are tested there too.
- **That a save leaves someone else's change alone,** and never takes its own failed save for one, is
  tested there with drawn files, links, folders and disk failures, and two games that save at once.
- **That an older logbook still opens** is tested with one that was saved before there was a `w`.
- **That no logbook crashes the game** is tested by altering each byte of one, with and without
  mending its checksum, and with drawn plans. The checksum is against damage, and not cheating.
- **The year's** marks, totals and keys have examples, and all 365 dates are compared with the
  standard library's.

The rules are in src/fuel.stet, timetable.stet, journeys.stet, clearance.stet, score.stet and
plan.stet, and the model is in src/model.tests. The logbook is in src/logbook.stet, storage.stet and
own_bytes.stet.
