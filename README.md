# Island Hopper Day

This is a planning game for the terminal. You dispatch two small planes, Pelican and Tern, around
eight invented islands, to get everyone home before the unlit airstrips close at sunset. Only two
islands sell fuel, so the fuel for later flights takes weight that people could have had now. There
are 365 days to play, and every one can be won outright. The first three are lessons.

## Playing a day
The game needs a UTF-8 terminal of at least 80 by 24.

    stet build
    tmp/main                  # day 1 at first, and then the day last open
    tmp/main --day 40         # any day from 1 to 365
    tmp/main --logbook FILE   # save there, in place of ~/.island-hopper

You order each plane's stops and seat parties of travelers on its flights, and the game works out
the times and the fuel. Try this in a new game:

1. Type `b1a2`. Pelican takes party 1 to Bellerive, and brings party 2 back to Anselm.
2. Press → to choose Tern, and type `h3g4` to carry the other two.
3. Press Enter to fly the day, and again to skip to the score, which is "★★★  65 of 65 points".
4. Press `n` for day 2, and type `bca2`, ↑ and `1`. The top of the screen now looks like this:

```
 Day 2: Fuel for later         16:15 to sunset 17:50         2 flights grounded
 Pelican from Anselm 8 seats ──────────  Tern from Galleon 5 seats ────────────
 16:15 A→B 16:36 ▒▒▒······· 703 kg free
▸16:46 B→C 17:11 ▒▒▒▒██████ 44 kg over
  └ 1 Laurent
 17:21 C→A 17:44 ▒▒▒███████ 79 kg over
  └ 1 Laurent 2 Lobsters
```

Each bar is the weight that a runway allows, shared by fuel (▒) and riders (█). A flight that breaks
a rule stays on the board as grounded, and you can't fly the day until you've mended it. Here, press
`[` to visit Conch Cay first, and both parties fit.

| Key | What it does |
|-|-|
| ← → ↑ ↓ | Choose a plane, and one of its flights |
| a to h | Add a stop after that flight, by the island's first letter |
| 1 to 9 | Seat that party as far as its home, or let it off |
| x | Remove the stop |
| [ ] | Move the stop earlier or later |
| w | Hold the flight until its riders are there, to the minute |
| + - | Hold the flight 5 minutes more or less |
| u, r | Undo, or start the day over |
| m | Put the day's best plan back on the board, if it has any flights |
| Tab | Swap the chart for the runways' limits and flying times |
| Enter | Fly the day, or go to the first flight that's grounded |
| n, p | Go to the next or the previous day |
| y | See the year. ← → move a day, ↑ ↓ a month, Tab finds a day left to win, and Enter opens it |
| ?, q | Show the help, or quit |

Moving a stop can drop a seat and a wait, so take back a `[` with `u`, and not with `]`.

A person who gets home scores 10, and a parcel 5. Once you've flown a day, `s` shows a way to win
it, but the day then earns no more stars.

### Waiting
Some parties aren't ready when the day opens, and `w` holds a flight for them. To have a party change
planes, seat it on a flight of each, and press `w` on the second. Neither `w` nor the game's advice
waits for a flight whose plane can't use one of its runways. Both do wait for one that's grounded
for its weight, its seats or the like.

If the game says that the other plane leaves "too soon", press `w` on that plane's flight. It says
"too soon" even where `w` helps by shortening that plane's wait.

## The logbook
Each change is saved before it's shown, so you can quit, press Ctrl-C or be cut off at any time. For
each day, the logbook keeps the plan on the board, your best points with the first plan that earned
them, and whether you've seen the answer. Undo doesn't reach into earlier runs.

A missing file starts a fresh year. The game won't start, and leaves the file alone, if it's
unreadable, damaged, not a logbook, in a missing folder or in use by another game.

If a save fails, every screen says "Not saved" until one works, and you can play on. Each change
tries again, and so does `q`, which asks before it loses anything. Ctrl-C doesn't ask.

A save also fails if something else has changed the file, as when you copy in a backup. The game
says so, and leaves the file alone. Restart to play on it, or move it away to save the game that
you're in.

The logbook has these limits:
- Another program's change can be lost if it comes in the instant between a save's check and its
  replacing the file. Another game's can't, since their saves take turns.
- The check goes by the file's bytes, so an exact copy counts as the game's own. If the disk fails
  both a save and the look after it, so does a copy of what that save tried to write.
- Its checksum is against damage, and not cheating. A logbook that's forged to list one party
  millions of times can stall the game.

## What is proved
The proofs take the tables of islands and planes as given, and stop short of reading keys and
drawing screens. They don't rule out a panic.

- **Flying.** Each plan is checked before it's flown, and the check passes exactly those that keep the
  rules of flying. So no takeoff is over the runway's weight, the seats or the tank, and no plane uses
  an unlit strip from sunset on. A party is never split, and boards only at its own island once it's
  ready, or where its last flight has already landed.
- **Times and fuel.** The planes fly the stops and riders that you chose. Each leaves when the day
  opens, and then 10 minutes after each landing, plus any wait. It carries just the fuel to reach
  the next pump with 30 minutes in reserve, and takes on none where none is sold.
- **The board.** A flight's fault and free weight are true of it, supposing that its riders make
  their other flights. A party gets a ✓ only if it gets home before sunset on flights with no fault.
- **The score.** Just the parties whose last flight lands at home before sunset score, once each.
  Half of the points earn one star, three quarters two, and all of them three. A day's best is the
  score of its kept plan, never drops, and can't change once the answer has been shown.
- **Editing.** Editing the stops keeps or drops each seat as NOTES.md says, and seating a party
  changes nobody else's. `w` changes only the selected flight's wait, and if it sets one, a minute
  less would leave a rider behind. `m` never empties the board, and `s` puts a winning plan on it.
- **The logbook.** Turning it into bytes and back loses nothing, and nor does opening another day. A
  saved day is accepted only if its riders travel that day, and its best plan earns its points.
- **Files.** A file is only ever replaced whole, after the check for someone else's change. Apart
  from saving, the game names no file but your logbook and the FILE.lock beside it. That isn't
  enforced as the game runs, since the limits in package.stet can't name the lock.

## What is only tested
- **The days.** That a day can be won is checked whenever it's opened, and tests win all 365 from
  the keyboard. They also check the tables, the answers, and that a day is the same for everyone.
- **Waiting.** That the rider whom `w` waits for makes the flight is checked on every press. Whom it
  waits for, and the advice about waiting, are tested against a separate, slow model.
- **The screens and keys.** Most of what's shown is compared with that model. The chart, the help,
  the year and most faults' wording have only examples. The keys, undo, where a wait goes when its
  stop moves, and quitting are tested with examples and generated play.
- **Saving.** That each change reaches the logbook and no other file, that a failed save says so, and
  that someone else's change is noticed are tested on a simulated machine. It has kills, power cuts,
  a failing disk and two games at once.
- **Opening a logbook.** Tests cover restarts, each refusal to start, an older version's logbook,
  and altering each byte of one.

NOTES.md has the finer rules, and AGENTS.md is the way in for a programmer.
