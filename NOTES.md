# Notes

## Open questions
- Should the advice say "too late" where w mends a connection by shortening the other plane's wait?
  For now it says "too soon" whenever w on that flight would help. On day 3, type → `e2`, `+` ten
  times, and ← `ea2g2`. Tern is held too long, yet it "leaves Galleon too soon for Joseph".

## Rules that must always hold
1. No plane takes off overweight: its fuel, people and parcels fit what that runway allows.
2. No plane takes off without the fuel to reach its next supply and still have its reserve, and
   fuel only comes aboard where it's sold.
3. A party is never split: it flies whole, and is never on two planes at once.
4. A connection counts only if the first plane lands before the second leaves the same island.
5. No plane uses an unlit airstrip from sunset on.
6. I score for everyone who gets home before sunset, once each, and for nobody else.
7. Every day can be won: there's a plan that gets everyone home.
8. However the game stops, even partway through a save, I come back to every day's plan and best as
   they were last saved.
9. A day's best is always the score of its kept plan, which keeps every rule of flying. No logbook,
   however altered, crashes the game or gets a faulty plan flown.
10. Restarting never lowers a best, and never lets a day earn more once its answer was shown. But an
    answer that's seen while saves fail is forgotten with the other unsaved changes.
11. After w, everyone that it waited for makes that flight, and a minute's less waiting would leave
    one of them behind.
12. A logbook that an earlier version saved or opened still opens, with every plan and best as it
    was, and every plan has the same marks, times and points.
13. The game touches no file but its logbook and the lock. A save goes by way of a hidden file beside
    the logbook.
14. The game never overwrites a file that something else changed before the save began.
15. At any size that the game allows, a call that brings parties home after dark says so.

## Other rules
- Someone who lands at a lit airport after sunset is shown as home after dark, and scores nothing.
- A plane that ends its day where no fuel is sold keeps enough for the nearest pump, and its reserve.
- A plan that breaks a rule stays on the board with its faulty flights marked, and can't be flown.
  The game never chooses whom to leave behind.
- A made-up day needn't require a change of plane, and all 365 days stay as they are.
- Both planes start at a pump when the day opens. The reserve is 30 minutes of flying.
- A plane spends 10 minutes at each stop, fueling included, and only waits longer if it's told to.
- A party can change planes in one minute, but not in none. Some aren't ready when the day opens.
- Each flight is judged as if its riders made their other flights. So one wrong seat can mark a
  party's other flights too, and mending it clears them.
- The game advises waiting for the other plane, and w waits for it, only if the party can really come
  on it. It can't if that flight, or one of its own before that, needs a runway that the plane can't
  use. Advice to wait names w.
- In place of "will be at" or "will be on another flight", the game says that the other plane leaves
  "too soon" just when w on one of the party's flights there would get it aboard both that flight
  and the selected one. It names the earliest, even if that's grounded for another reason. The party
  has to be able to make its flights before those, too.
- w replaces the selected flight's wait with the shortest that gets its riders aboard, which may be
  none. It passes over a rider whom no wait there would get aboard, who stays seated.
- If no one wait suits every rider, w waits for the last to come.
- w passes over a party whose flight on the other plane leaves before it's ready, and the game
  advises letting it off that plane first.
- w changes no stop, seat or other wait, and is one change to undo. At a base, or if the wait is
  already right, it does nothing. The wait doesn't adjust itself afterward.
- + and - step five minutes from whatever the wait is, and - removes a wait of under five.
- A parcel is a party that needs no seat. Each plane has one runway that it can't use.
- A strip is closed in the minute of sunset itself, and getting home in that minute is too late.
  Lit airports never close.
- A party that's left partway, or carried on past its home, scores nothing and costs nothing.
- Half of a day's points earn one star, three quarters two, and all of them three. A day keeps its
  best stars, and earns no more once its answer has been shown.
- Adding, removing or moving a stop keeps riders on between the same stops where it can, and takes
  them off the legs where it can't. Of two stops in a row on one island, either will do. A party
  that left the plane between two stops stays aboard when those are swapped.
- A wait stays with the stop where it's spent, and is dropped if that's removed or becomes the last.
- A party whose home isn't later on the route is seated for just the selected flight.
- A day's best plan is the first that was flown for its best points, even if those are 0.
- Each change is saved before it's shown. Opening another day is a change, even by --day, and moving
  a selection isn't. A new logbook is first written at the first change.
- Once a save fails, every screen says "Not saved" until one works. Each change tries again, and so
  does q, which asks first only if that fails too. Ctrl-C doesn't ask.
- After a restart, or an m that changes the board, the selection is at Pelican's base.
- If the best plan has no flights, or is already on the board, m does nothing: the selection stays,
  and there's nothing more to undo.
- A symbolic link that takes the logbook's name during a game is someone else's change, even if it
  leads nowhere, or to the same bytes. A file that can't be read is left alone as "can't be written".
- A logbook is refused whole if any of it is damaged. That includes a best that its plan doesn't
  earn, and a rider who isn't traveling that day.
- So that an altered logbook can't crash the game, one of over 8 MB is neither opened nor saved, and
  a wait is at most a billion minutes. A full year takes under 100 KB.
- A running game locks an empty FILE.lock beside its logbook, which stays there afterward. The game
  won't start if it can't make that file. Only a symbolic link to a logbook counts as the same
  logbook. A hard link is a copy.
- A day that was never flown is untouched again once its board is empty.
- A day can still earn more stars if it has fewer than three, and its answer hasn't been shown.
- A day is the same for everyone, and day 1 follows day 365.
- A day's answer waits in five-minute steps, and no more of them than it has to. On a made-up day it
  has a change of plane.
- The radio brings a party home only on the landing that ends its day there, and says so if that's
  after dark.
- A call that's too long, for a takeoff or a landing, drops as few names from the end as it must, and
  says "and 3 more", or however many.
