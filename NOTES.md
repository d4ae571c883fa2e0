# Notes

## Rules that must always hold
1. No plane takes off overweight: its fuel, people and parcels fit what that runway allows.
2. No plane takes off without the fuel to reach its next supply and still have its reserve, and
   fuel only comes aboard where it's sold.
3. A party is never split: it flies whole, and is never on two planes at once.
4. A connection counts only if the first plane lands before the second leaves the same island.
5. No plane uses an unlit airstrip from sunset on.
6. I score for everyone who gets home before sunset, once each, and for nobody else.
7. Every day can be won: there's a plan that gets everyone home.
8. However the game stops, even partway through a save, I come back to every day's plan and best as
   they were last saved.
9. A day's best is always the score of its kept plan, which keeps every rule of flying. No logbook,
   however altered, crashes the game or gets a faulty plan flown.
10. Restarting never lowers a best, and never lets a day earn more once its answer was shown. But an
    answer that's seen while saves fail is forgotten with the other unsaved changes.
11. After w, everyone that it waited for makes that flight, and a minute's less waiting would leave
    one of them behind.
12. A logbook that an earlier version saved or opened still opens, with every plan and best as it
    was, and every plan has the same marks, times and points.
13. The game touches no file but its logbook and the lock. A save goes by way of a hidden file beside
    the logbook.
14. The game never overwrites a file that something else changed before the save began.
15. At any size that the game allows, a call that brings parties home after dark says so.

## Other rules
These are the ones that neither SPEC.md nor README.md gives.

### Flying and scoring
- Both planes start at a pump, and each has one runway that it can't use. A plane that ends its day
  where no fuel is sold keeps enough for the nearest pump, and its reserve.
- A flight takes 5 minutes, plus the time to cover its distance. Fueling takes no extra time.
- A parcel is a party that needs no seat. A party can change planes in one minute, but not in none.
- Lit airports never close, but getting home in the minute of sunset or later is shown as home after
  dark. That scores nothing and costs nothing, like being left partway or carried on past home.
- Each flight is judged as if its riders made their other flights. So one wrong seat can mark a
  party's other flights too, and mending it clears them. The game never chooses whom to leave behind.
- The radio brings a party home only on the landing that ends its day there. A call that's too long
  drops as few names from the end as it must, and says "and 3 more", or however many.

### Editing
- When a stop is added or moved, each party gets on and off at the same stops. But one that got on at
  one of two swapped stops and off at the other does neither: it loses that ride, or stays aboard if
  it had left the plane between them.
- Removing a stop keeps aboard just those who were passing through it. Of two stops in a row on one
  island either will do, so a party keeps its seat through a removal or a move if its flight is
  still made.
- A party whose home isn't later on the route is seated for just the selected flight. Letting a party
  off ends that ride, and leaves a later one alone.
- A wait stays with the stop where it's spent, and is dropped if that's removed or becomes the last.
- + and - step from whatever the wait is, and - removes a wait of under five minutes.
- After a restart, or an m that changes the board, the selection is at Pelican's base. Any other m
  leaves the selection where it is, and adds nothing to undo.

### w and its advice
- w replaces the selected flight's wait with the shortest that gets its riders aboard, which may be
  none. It passes over a rider whom no wait there would get aboard, who stays seated. If no one wait
  suits all of the others, it waits for the last to come.
- w is one change to undo, and does nothing at a base or if the wait is already right. The wait
  doesn't adjust itself afterward.
- w waits for the other plane, and the game advises that, only if the party makes that flight and
  all of its earlier ones, and none of them needs a runway that its plane can't use.
- A party may be seated on a flight of the other plane that leaves before it's ready. w still waits
  until the party is ready, if its other flights would by then have landed it on its own island.
  Otherwise w passes over it, and where the game says that it isn't ready, it advises letting it off
  that plane first.
- In place of "will be at" or "will be on another flight", the game says that the other plane leaves
  "too soon" just when w on one of the party's flights there would get it aboard that flight, the
  selected one and all before them. It names the earliest, even if that's grounded for another reason.
- The help and all advice to wait name w. The key line doesn't.

### The year
- Day 1 follows day 365.
- A day's answer waits in five-minute steps, and no more of them than it has to. After the lessons it
  has a change of plane, though most of those days can also be won without one.
- A plan that's flown for 0 points can be a day's best. A day that was never flown is untouched again
  once its board is empty.
- A day is left to win if it has fewer than three stars, and its answer hasn't been shown.

### The logbook
- Opening another day is a change to save, even by --day, and moving a selection isn't. A new logbook
  is first written at the first change.
- A symbolic link that takes the logbook's name during a game is someone else's change, even if it
  leads nowhere, or to the same bytes. A file that can't be read is left alone as "can't be written".
- A logbook is refused whole if any of it is damaged, or any of its days isn't accepted.
- So that an altered logbook can't crash the game, one of over 8 MB is neither opened nor saved, and
  a wait is at most a billion minutes. A full year takes under 100 KB.
- FILE.lock is empty, and stays there after the game. The game won't start if it can't make that
  file. Only a symbolic link to a logbook counts as the same logbook. A hard link is a copy.
