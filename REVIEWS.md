# Reviews

## 2027-01-09, of commit 37f9372

Three bugs, each seen on the page in Chromium. Stones are (column, row). A day's seed and tick are
the tally's `data-seed` and `data-tick`.

### Bugs, worst first

1. **A short slide takes the rope away.** On a touch screen of 1280 by 800, lay a rope from (20, 10)
   to (28, 10), and drag it with a finger from (24, 10) to (25, 11), which is 27 pixels.
   - It should run from (21, 11) to (29, 11). By rule 12 a drag that begins on a rope slides it by
     the columns and rows between its first stone and its last, and no least length is given.
   - It was reclaimed, with no message, and the toolbar said "8 of 8 ropes". So nudging a pen's side
     opens the pen.
   - A drag of 33 pixels, from (24, 9.8) to (24, 11.55), reclaimed it too, though that's two rows.
     So did a one-stone drag at 360 by 740, and a mouse's drag of 15 pixels from (24, 10) to
     (24, 10.8). A mouse's drag of a whole stone slides it.
2. **In a pause, most of those whom a rope cuts off get no "!", and aren't counted.** Begin Monday,
   and pause after three and a half seconds (tick 42). Lay ropes from (23, 0) to (23, 11), on to
   (23, 21), and on to (23, 31).
   - Everyone who's cut off should have a "!" and be counted, since README.md says that it follows
     the ropes "at once, even in a pause".
   - Eleven doors were marked, but two citizens had a "!", and the line under the town said
     "2 citizens have no way through." Seven ticks after the pause it said 20.
   - By the rules alone, `Day(:monday, 1)` at that tick has 16 walkers with no route, and counts 2.
3. **The line under the town says that someone has no way through when everyone has one.** Play
   Saturday with seed 865223838, do nothing, and look at tick 725.
   - It should give its usual advice, since no door is cut off.
   - It said "1 citizen has no way through.", with no rope out, no door marked and no "!" in town.
   - By the rules alone, that happened on 25 of 120 days with no warden (seeds 0 to 19), for up to
     three seconds. `Day(:saturday, 13)` has it from tick 520 to 554.

### For the owner to decide

- **May a visitor's number hide a door's mark?** On a Friday at 360 by 740, one covered most of the
  no-entry sign at (27, 4), a door that its own outline had cut off. Rule 13 keeps numbers off only
  tips and the whistle's stone.
- **Should one bad saved entry cost every day's stars?** With Monday saved as 3 and Tuesday as 9,
  the first screen shows no stars at all. It took an edit by hand to get there.

Two gaps that you've already accepted are as rules 2 and 3 say. Someone who had a wall laid on top
of them walked on through it, and a rope that two shorter ones covered couldn't be picked.

### What was tried, and held

- 205 random slides among tied ropes, by mouse at 1280 by 800 and by finger at 360 by 740, with the
  ropes read back from the canvas and compared with a separate model of rule 12. Drags past the
  town's edge, a second mouse button, and keys behind the field guide and the question on leaving.
- The proved rules, on 36 whole days of random ropes, slides and whistles. Routes and door marks
  matched a separate search, no rope was lost, no move shifted a walker or changed an errand, and
  the town "without you" matched an idle day.
- 300 fresh draws, at every fifth tick. No number hid a tip or another number, or left town, and no
  later visitor's outline covered an earlier one's tip.
- A Saturday through to dusk, its replay and "Try again". Two tabs that finish different days, a
  worse try after a better one, and saved stars that are cut short or name an unknown day.

Other browsers, a real touch screen and the sound weren't tried.
