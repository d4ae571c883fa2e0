# Reviews

## 2027-01-07, at 26b9b00
I found two small bugs, and no fault in the rules of flying, the score or an undisturbed logbook.

### Bugs
1. **The game advises waiting, and `w` waits, for a flight that the party can never come on.**
   - Input: on day 3, type → `ca1` ← `g1`, and then `w`. That seats Marchand on Tern from Conch Cay,
     whose runway Tern can't use, and then on Pelican from Anselm.
   - Right answer: no advice to wait, and `w` passes over Marchand, so Pelican's flight stays marked.
     NOTES.md says that both wait for the other plane "only if the party can really come on it".
   - What it did: it said "Marchand won't land at Anselm until 17:10. Press w to leave after that."
     `w` held Pelican for 71 minutes and cleared its mark. Tern's flights still said "no runway", so
     the plan couldn't be flown. If this is wanted, the rule in NOTES.md has to say so.
2. **`m` doesn't always move the selection.**
   - Input: on day 1, type `b1a2`, Enter three times, and `m`.
   - Right answer: by NOTES.md, after `m` "the selection is at Pelican's base".
   - What it did: the selection stayed on 17:16 B→A. It's harmless, and the note may be what's wrong.

### For the owner to decide
- **Should a save check that the logbook is still the one that was opened?** Today it overwrites
  whatever has that name, with no warning. With a game running, I copied in a backup that had ★★★,
  and the next change wiped it. I replaced the logbook with a link to a text file, and the next
  change overwrote that file. A FILE.lock that's a link is followed too, and its target is created.
- **Should a second game be kept out once the lock is gone?** Start a game, delete FILE.lock, win
  day 1 in a second game and quit it, and then press `n` in the first. The ★★★ are lost, with no
  warning. A second game also starts if the logbook is moved during a game and a link is left.
- **Does a hard link count as the same logbook?** NOTES.md says that a link does. After `ln a b`,
  games start on both names at once, and stars won on `a` never show on `b`.
- **NOTES.md's first open question can mislead a player.** On day 3, type → `eg3` ← `e34w`. Ice was
  making both of its flights, and now misses both. The game says "Ice will be at Galleon", and not
  that `w` on Tern's flight mends it.
- **Its second makes her undo a connection.** On day 3, type `e4` → `eg4`. `w` does nothing on either
  of Steel band's flights, until she lets them off the second.
- **An answer that's seen while saves fail is forgotten.** Press `s` under "Not saved", quit and start
  again, and the day can earn ★★★, despite rule 10. The game does warn that changes will be lost.

### What else I tried
- In the built game: the ticket's cases 1 to 6, every screen, resizing, 600 stops and undoing them,
  a wait of over a day, and all 365 days flown and reopened. Twelve games took 1,200 random keys
  each and were killed as they typed. Every logbook opened again.
- Logbooks that were cut short, empty, a folder, a pipe, a device, oddly named or behind a chain of
  links. Also a folder that went missing during a game, no home folder, and a closed terminal.
- In a test that isn't committed: `w` on 132,000 flights, in plans a few edits from each day's answer.
  Wherever the game advised `w`, it got that party aboard, and a second `w` never changed anything.

## 2027-01-07, a second review, at b8248f3
I looked where the first review didn't, and found one small bug, on the radio. I found no fault in
the rules of flying, the score or the logbook. The code hasn't changed, so all of the above is open.

### Bugs
1. **The radio can bring parties home without saying that it's after dark.**
   - Input: at 80 by 24, on day 305, type `cb8g78a378e1378` and Enter, and watch until 18:32.
   - Right answer: the call says "after dark", since those four score nothing. By NOTES.md, the radio
     "says so if that's after dark", and README.md allows 80 columns.
   - What it did: it said "Pelican brings Castillo, Da Silva, Isaacs, Generator home to Esperance …".
     Only its color differs from a call that scores.

### For the owner to decide
- **Should the key line name `w`?** The ticket says to advise `w` wherever the game advises `+` to
  wait. The foot of the planning screen still says "+- wait", and has no `w`. The help has it.
- **Should `m` bring back an empty plan?** On a fresh day 1, press Enter three times, which flies the
  empty board and makes that the best. Type `b1a2m`, and the board is wiped. `u` mends that, but after
  `q` the plan is gone for good. This follows NOTES.md, and README.md says that undo ends with a run.
- **Should the game say when an edit drops a seat or a wait?** On day 3, type `c3ag4w[]`. The stops
  are back in order, but Steel band's seat and the wait are gone, and 65 points are now 5. No flight
  is marked. This follows NOTES.md too, but day 2 teaches her to try `[` and `]`.

### What else I tried
- The rules, written again in Python: 1,095 drawn plans over all 365 days, typed into the built game.
  It grounded the same 322, and gave the rest the same points.
- The terminal: keys sent right after `q` or Ctrl-C, a paste, capitals, function, Alt and Ctrl keys,
  Ctrl-Z and `fg`, a second game while the first is suspended, and piped input or output.
- Failed saves: a file size limit of 0, too few file handles, keys typed under the "Quit?" box, and
  that box while the planes fly. A kill can leave a save's hidden file, and the next save removes it.
- Names: ~/.island-hopper as a link, links within linked folders, a loop of links, odd values of HOME
  and --day, a name of 250 bytes, and a lock that's a folder, a pipe or a text file. A save keeps
  the logbook's mode.
- In tests that aren't committed: the radio for all 365 answers, read every ten minutes, and 200 drawn
  keys on each answer, at five sizes of screen. No line was cut short with "…", the selection was
  always in view, and `u` always led back to the answer.
