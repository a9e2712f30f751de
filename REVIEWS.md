# Reviews

The bugs in these two reviews have since been fixed, except that the tally is still too wide at 320
pixels. The owner has chosen to leave that, and the questions below too, but for one: the first
screen now opens at its top.

## 2027-01-09, of commit 37f9372

Three bugs, each seen on the page in Chromium. Stones are (column, row). A day's seed and tick are
the tally's `data-seed` and `data-tick`.

### Bugs, worst first

1. **A short slide takes the rope away.** On a touch screen of 1280 by 800, lay a rope from (20, 10)
   to (28, 10), and drag it with a finger from (24, 10) to (25, 11), which is 27 pixels.
   - It should run from (21, 11) to (29, 11). By rule 12 a drag that begins on a rope slides it by
     the columns and rows between its first stone and its last, and no least length is given.
   - It was reclaimed, with no message, and the toolbar said "8 of 8 ropes". So nudging a pen's side
     opens the pen.
   - A drag of 33 pixels, from (24, 9.8) to (24, 11.55), reclaimed it too, though that's two rows.
     So did a one-stone drag at 360 by 740, and a mouse's drag of 15 pixels from (24, 10) to
     (24, 10.8). A mouse's drag of a whole stone slides it.
2. **In a pause, most of those whom a rope cuts off get no "!", and aren't counted.** Begin Monday,
   and pause after three and a half seconds (tick 42). Lay ropes from (23, 0) to (23, 11), on to
   (23, 21), and on to (23, 31).
   - Everyone who's cut off should have a "!" and be counted, since README.md says that it follows
     the ropes "at once, even in a pause".
   - Eleven doors were marked, but two citizens had a "!", and the line under the town said
     "2 citizens have no way through." Seven ticks after the pause it said 20.
   - By the rules alone, `Day(:monday, 1)` at that tick has 16 walkers with no route, and counts 2.
3. **The line under the town says that someone has no way through when everyone has one.** Play
   Saturday with seed 865223838, do nothing, and look at tick 725.
   - It should give its usual advice, since no door is cut off.
   - It said "1 citizen has no way through.", with no rope out, no door marked and no "!" in town.
   - By the rules alone, that happened on 25 of 120 days with no warden (seeds 0 to 19), for up to
     three seconds. `Day(:saturday, 13)` has it from tick 520 to 554.

### For the owner to decide

- **May a visitor's number hide a door's mark?** On a Friday at 360 by 740, one covered most of the
  no-entry sign at (27, 4), a door that its own outline had cut off. Rule 13 keeps numbers off only
  tips and the whistle's stone.
- **Should one bad saved entry cost every day's stars?** With Monday saved as 3 and Tuesday as 9,
  the first screen shows no stars at all. It took an edit by hand to get there.

Two gaps that you've already accepted are as rules 2 and 3 say. Someone who had a wall laid on top
of them walked on through it, and a rope that two shorter ones covered couldn't be picked.

### What was tried, and held

- 205 random slides among tied ropes, by mouse at 1280 by 800 and by finger at 360 by 740, with the
  ropes read back from the canvas and compared with a separate model of rule 12. Drags past the
  town's edge, a second mouse button, and keys behind the field guide and the question on leaving.
- The proved rules, on 36 whole days of random ropes, slides and whistles. Routes and door marks
  matched a separate search, no rope was lost, no move shifted a walker or changed an errand, and
  the town "without you" matched an idle day.
- 300 fresh draws, at every fifth tick. No number hid a tip or another number, or left town, and no
  later visitor's outline covered an earlier one's tip.
- A Saturday through to dusk, its replay and "Try again". Two tabs that finish different days, a
  worse try after a better one, and saved stars that are cut short or name an unknown day.

Other browsers, a real touch screen and the sound weren't tried.

## 2027-01-09, a second review, of commit e904507

Five more bugs, each seen on the built page in Chromium, with touch and high contrast emulated. The
code is the same as in the review above, so its three stand. None of these breaks a proved rule.

### Bugs, worst first

1. **After any name, Space, Delete, Enter and the arrows do nothing.** Begin a day, lay a rope, and
   click a name on the first card, right or wrong. Point at the rope and press Delete, then Space.
   - The rope should come back and the day should pause. README.md says that "Delete reclaims", and
     the field guide that "Space pauses". The player hasn't gone on to any other control.
   - The rope lit up but stayed out, and the clock ran on, with no message. Nothing on the page had
     the focus. P and S still worked.
   - By the keys alone, tab to a choice on Monday and press Enter. Then Left, Enter, Right and Enter
     lay no rope, even after Escape or the four seconds' wait. It took Shift+Tab four times to get
     back to the town.
2. **A finger that closes a gap in a fence can take the fence away.** On a touch screen of 1280 by
   800 or 360 by 740, lay ropes from (20, 10) to (28, 10), and from (38, 10) to (30, 10). Drag from
   one post to the other, from (28.2, 10) to (29.8, 10), which is 30 pixels on the larger screen.
   - It should lay a third rope, since the ticket says that a drag from a post "still lays a new
     rope", and README.md gives no least length.
   - It reclaimed one, with no message, and the toolbar went from "6 of 8 ropes" to "7 of 8". This is
     like the first review's bug 1, but in laying, so mending only slides would leave it.
   - With just the first rope out, a finger's drag from its post at (28, 10) to (29, 11) reclaimed it,
     where a mouse lays a rope. A finger's to (30, 10), or a mouse's to (29, 10), did nothing at all.
3. **In high contrast, every star looks earned.** Turn on forced colors, as Windows' contrast themes
   do, and play Monday to dusk without doing anything.
   - The report should show that all three stars were missed.
   - It showed three solid stars, with no word to say otherwise. With nothing saved, the first screen
     shows three beside each of the six days, in the same color as an earned one.
4. **On a small phone on its side, the tilt at dusk happens out of sight.** At 568 by 320 or 480 by
   320, both among the windows that the tests use, tap "Begin Monday" and wait for dusk.
   - The town should stay in sight as it tilts up, which SPEC.md has as the end of each day.
   - The page scrolled itself down to the report. All 248 pixels of the town's height had been in
     sight, and 25 of the picture's were left, above "This is what was really there."
5. **At 320 by 568, the tally runs off the screen.** Play Monday with seed 5 and do nothing.
   - It should fit, as it does at dawn.
   - From 0:36 to dusk, when both pairs of totals have two digits, it ends 12 pixels past the edge,
     and the page scrolls sideways. Late on Saturday it's 28, and reads "44 vs 44 witho".

### For the owner to decide

- **Should the first screen open at its top on a phone?** At 390 by 664, 375 by 667 and 412 by 700
  it opens about 400 pixels down, with the title and all of the picture out of sight. At 844 by 390
  the opening paragraph is out of sight too. At 360 by 740 it opens at the top.
- **Should holding Delete take more than one rope?** At a post that three share, the key's repeats
  took all three. Enter, Space and the letters ignore repeats.
- **Should Delete work with a rope half laid?** With one end tied by Enter and the cursor on another
  rope, it reclaims nothing, and says "Drag to lay a rope, or click one to take it back."

### What was tried, and held

- One whole day of each weekday, with random names, ropes and whistles, reading back what the canvas
  drew at every tick. For all 34 visitors, no forecast or arrow came before the right name, and each
  forecast was just the stones that were covered from then on. No two shared a stone, no wait after
  a wrong name was cut short, and "Who came" matched the guesses.
- 807 moments of those days' replays, which had the day's own ropes, walkers and outlines. The
  slider's two ends, reduced motion, and a Saturday's solids from a second angle.
- 5,000 random keys, presses, drags and resizes, by mouse and by finger, with no error on the page.
- A whole Saturday in each of twelve windows, where the town and the cards never shifted.
- Storage that's blocked, Caps Lock, and Escape from the field guide with the whistle raised.
- A wall across Saturday on a processor slowed four times, where the clock kept time at 10 frames a
  second. Hurried as well, it fell to 3.

Other browsers and a real phone weren't tried. Notes are played, but nobody listened to them.
