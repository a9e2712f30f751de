# Visitors from Above Flatland

This is a game in a web page, about working out the shape of a solid from its slices. You're the
warden of a flat town, through which fingers, cones, rings, forks and teapots keep sinking. You see
only the outline that each one makes in the ground, and any walker it touches is lifted away. Your
job is to guess what each visitor is, rope it off, and keep the citizens' errands running. At dusk
the view tilts up, and replays the day as it really was.

## Starting it

Run this in the project's folder, and then open http://127.0.0.1:8080 in a browser.

    stet run --watch

To put the game on a host, run `stet release`, which writes the site to site/dist.

The game is written in Stet, whose pages are experimental, and it has been tried only in Chromium.
Running it needs Node 22.15 or later, and its page tests need Chromium.

## A first Monday

The visitors are drawn afresh at each try, and these steps go the same way whichever come. They use
the keys, so keep the mouse off the town, where it would move the cursor.

1. Click "Begin Monday", and press P to pause. The line under the town says that time has stopped.
2. Lay a rope along the north of Market Square. Press Shift+Up twice, Shift+Left and Enter to tie one
   end, and then Shift+Right twice and Enter to tie the other. The toolbar says "7 of 8 ropes".
3. Press Shift+Left, S, Down and Enter. The rope slides one stone to the south.
4. Press P to let time run. Four seconds into the day, an outline appears in the square, and the
   first card says "Visitor 1 of 3". Watch it grow for a moment, and press P again.
5. Press Shift+Up, W and Enter to blow the whistle north of the rope. Any walker within five stones
   turns toward it, and its button says "Whistle 4" while you get your breath back.
6. The card offers Finger, Sphere, Cone and Ring. Click "Cone". If it is one, the card says "Named!",
   and a dashed line shows all the ground that it will cover. If it isn't, the card says "Not a cone.
   Try again in 4 s."
7. Press R to take the rope back. The toolbar says "8 of 8 ropes".
8. Press P and then H, to hurry through the rest of the day. About twenty seconds later the view
   tilts up, and "Monday, at dusk" shows your stars and the three solids that came.

Now click "Try again", and play for the stars. Name each visitor from its first slices, and rope off
three sides of its dashed line, so that walkers go round it and those inside can still get out.

## The controls

| To | With a mouse or a finger | With the keys |
|-|-|-|
| Point at a stone | Point at it. | The arrows move a cursor, by four stones with Shift. |
| Lay a rope | Drag from one end to the other. | Enter ties each end. |
| Slide a rope | Drag it by its middle. | S takes hold, the arrows move it, and Enter lets go. |
| Reclaim a rope | Click it. | Press Delete or Backspace. |
| Reclaim them all | Click "Reclaim all". | Press R. |
| Blow the whistle | Click "Whistle", and then a stone. | Press W, and then Enter. |
| Lower the whistle | Click "Whistle" again. | Press W or Escape. |
| Cancel a rope or a slide | Drag back to where you began. | Press Escape. |
| Name a visitor | Click a name on its card. | Tab to the name, and press Enter. |
| Pause | Click "Pause". | Press P or Space. |
| Hurry | Click "Hurry". | Press H. |
| Read the field guide | Click "Field guide". | Press G. |

## The rules

The town is paved with 48 columns and 32 rows of stones. A stone is given as (column, row), counted
from 0 at the north-west corner. A tick is a twelfth of a second, and the town "without you" is the
same day with no warden.

### The brief's three

1. **Every outline is the true slice of a solid that moves steadily.** A solid is a mesh of
   triangles, which sinks at one speed without turning, and is through in 25 seconds. The same mesh
   is sliced by day and drawn at dusk, on the same path.
2. **Citizens take the shortest route round ropes and present outlines, and don't know the future.**
   They walk from stone to stone in eight directions, where a diagonal counts as 1.4, and choose
   again in the middle of each stone. Any stone that an outline touches is closed, as is a line of
   stones under each rope. Someone who has a rope laid on top of them may step off to either side,
   since sending them back would turn those who are leaving a pen toward the danger.
3. **Rope comes in eight lengths of up to 12 stones, and any can be slid or reclaimed.**
   - **A click reclaims a rope, and a drag never does.** A press that never strays more than 6 pixels
     from where it began is a click, by mouse or finger, on any screen. Anything more is a drag, even
     of a single stone. A rope that's wholly covered by others as short may have to wait for one of
     them to be taken back.
   - **A drag from clear ground or from a post lays a rope.** It's from a post if it begins within
     1.2 stones of one, or 2.1 with a finger. The far end is drawn to other posts, but never back to
     the rope's own first post. A drag that ends there, or on the stone where it began, changes
     nothing.
   - **Any other drag slides the rope that a click there would reclaim.** Both its posts move by the
     columns and rows between the drag's first stone and its last, and aren't drawn to other posts.
     Letting go where it began changes nothing. A very short rope, of up to about two stones or four
     with a finger, may slide only by the keys. Taking hold with S drops a half-laid rope.
   - **A slide keeps ropes tied, moves no citizen and changes nobody's errand.** Any other rope
     that's tied to either post has that end follow, and its far end stays put. Ropes that only cross
     or touch don't move. A post that lands on another is tied to it from then on.
   - **Nothing changes until a slide is let go,** though the town previews it. Then routes and door
     marks follow at once, even in a pause. It needs no spare rope, and the replay shows it.
   - **A slide is refused, with the reason,** if it would put a post out of town, stretch a tied rope
     past 12 stones, bring a rope's two ends together, or leave two ropes on the same two posts. A
     drag past the town's edge counts the stones beyond it, while the keys' cursor stops there.
   - **A slide that's cancelled or refused leaves the day just as it would have been.** Escape,
     raising the whistle or reclaiming any rope cancels it. So does whatever drops a half-laid rope,
     such as the town losing the focus, but a mouse that only passes by leaves the keys' slide alone.
     Delete still goes by where the ropes lie, and not by the preview.

### Visitors

4. **From Tuesday on visitors roam, and a path says nothing of its solid.** Monday's sink straight
   down in the three squares. Any other's center travels 6 to 10 stones as it sinks, straight and at
   one speed, within columns 6 to 41 and rows 6 to 25. No two visitors ever cover the same stone at
   once, so the paths of those who are in town together leave room for the widest solid, whichever
   come. Outlines pass over houses, trees, doorsteps and ropes, and harm none of them.
5. **The right name gives a forecast of just the stones that a visitor has yet to cover,** and an
   arrow to the end of its path. Until then, nothing shows where it will go. A wrong name is struck
   out, and the next try has to wait four seconds of the day. Pointing at a choice or tabbing to it
   puts its clue in place of the card's title, where it hides no sketch or choice and moves none. The
   field guide has the slices of the solids that may come that day, and between days it has all
   twelve.
6. **A visitor keeps one card, with its color and its number, throughout.** Visitors take the three
   cards in turn, and the sketch on each travels with its visitor. The number stands beside the
   outline from the tick when it lands. It moves to another side rather than hide an arrow's tip or
   the whistle's stone, and keeps out of earshot if it can. With nowhere else to go, it fades over
   the stone.

### Citizens

7. **A walker is lifted away if an outline reaches their stone.** The brief left the danger open.
   Here a walker stops for three seconds to feel an outline that they pass, with a "?" beside them,
   and it may grow over them meanwhile. Someone who's lifted is home again six seconds later. People
   indoors are safe, and stay in while their doorstep is closed.
8. **A walker has no way through just when no route leads from their stone to their errand's door,**
   whether a rope or an outline is the cause.
   - For just that long they have a "!" and are counted under the town, and their door is marked
     with a red no-entry sign. Someone who's indoors or lifted isn't bound anywhere.
   - It makes no difference whether they're between stones, feeling an outline or called. They keep
     their "?" or their halo beside the "!".
   - The marks, the "!" and the "?" follow the ropes and the whistle at once, even in a pause. Like
     routes and forecasts, door marks aren't in the replay.
9. **A whistle turns just those who hear it, and never changes anyone's errand or counts as one.**
   - It's heard by every walker whose stone is within five stones in a straight line, exactly five
     included, across ropes and outlines too. Nobody hears it indoors, lifted or "without you".
   - They take the shortest route to its stone as in rule 2, and stop to feel nothing on the way.
     They walk past their own door if it's on that route. One who was feeling an outline stops, and
     counts as having felt from that moment. One who wasn't is as curious afterward as before.
   - The call ends when they reach the middle of that stone or are already past it, as soon as they
     have no route to it, or when they're lifted. A later whistle that they hear replaces it.
   - A closed stone is refused with the reason, at no cost, and the whistle stays raised. After a
     blow, heard or not, it can't be raised for four seconds of the day.
   - Raising it drops a half-laid rope, and no slide begins while it's raised. A drag then aims it,
     and it's blown where the drag ends, unless that's out of town. Delete and R still reclaim.
   - While it's raised, the town shows its earshot and rings those who would hear. Rings that overlap
     are drawn as one line round the whole knot. Its stone has pink crosshairs, and that stone's edge
     is drawn on top of any crowd.

### Days and stars

10. **A day has three stars to earn, against the town "without you".** One is for more errands run,
    one is for safety, and one is for naming every visitor at the first try.
    - The star for safety needs at most half as many lifted, and at least three quarters as many
      errands run. Nothing is rounded. 0 lifted against 0 counts as half, since nobody came to harm.
    - If there were too few errands, the report gives the least number that the star needed, and says
      so if too many were lifted as well.
    - An earned star is solid, and a missed one is hollow, so they differ in any colors.
11. **The six days can be played in any order, and the browser keeps each one's best stars.** Their
    visitors are drawn afresh at each try. In a pause you can still name, rope, slide and whistle.
12. **A day that's left halfway earns no stars.** A reload drops it at once, but "The week" asks
    first, except at dusk. Being asked, and staying, changes nothing about the day, since time stands
    still and no key or click reaches it. Staying is the default, and Escape stays too.

### The page

13. **The keys never go dead.** Space, Enter and the arrows act on the town unless a working button
    has the focus. So they do at once after any name, and whenever a control goes away or is
    disabled. The key that gave the name does nothing more.
    - Delete takes back the rope that's lit up, whatever has the focus.
    - No key reaches the day behind the field guide or the question on leaving. If a click opened
      one, the town has the keys when it closes. If a key did, the focus goes back where it was.
14. **At dusk the whole picture is in sight as it tilts,** wherever the page had been scrolled to.
    The first screen always opens at its top, and Enter there begins the suggested day.

## Known limits

- The tally is too wide for a window of 320 pixels.
- A visitor's number may cover a door's mark.
- A held Delete repeats, so it can take several ropes. Delete reclaims nothing while a rope is half
  laid.
- In high contrast, the tally's green figures and the border round a passing visitor in "Who came"
  don't show.

## Whether watching pays

Two scripted wardens play the same 100 draws, 20 of each day from Tuesday to Saturday. This is how
often each earned both the star for errands and the star for safety.

| Warden | Tue | Wed | Thu | Fri | Sat | Of 100 | Has to be |
|-|-:|-:|-:|-:|-:|-:|-|
| One fence at dawn, from (6, 9) to (41, 22) | 0 | 0 | 0 | 0 | 1 | **1** | 15 at most |
| Naming, roping and whistling | 13 | 12 | 16 | 9 | 9 | **59** | 40 at least |

The second gives each visitor's right name two seconds after it lands, and then goes only by the
outlines, forecasts, arrows, walkers and routes that the page shows. It moves its ropes every two
seconds and considers the whistle twice a second, so a player would have to pause often to match it.
It was tuned on other draws. To measure both again:

    stet test --optimized site/src/rules/wardens.tests

## What's proved

`stet prove` checks these, for any day and any moves of the warden's. They're about the game's
rules, which the page can't get round, and each says no more than its words. The jobs that feed them
or show their answers are under "What's only tested", below.

**Walking**

- In the middle of each stone, a walker sets off along a shortest route round the houses, the trees,
  the ropes that are out and that tick's outlines. It leads to the whistle's stone if they're
  called, and otherwise to their door. They stand still only if there's no route, or while they feel
  an outline.
- They move a fifth of a stone in each tick. A step that's begun is finished, even if a rope or a
  whistle has given them a new route, unless its way closes before they've left their stone. Then
  they turn back. They never step onto a closed stone or cut the corner of one.
- Nobody is ever walking on a stone that was found to be under a house, a tree or an outline.
- A walker stops to feel just when an outline is on the next stone, unless they're called or have
  lately felt one. They're lifted just when it's on their own. Nobody indoors is lifted.
- A walker counts as having no way through just when no route leads from their stone to their
  errand's door, round the ropes that are out and that tick's outlines. A door counts as cut off
  just when such a walker is bound for it.
- The totals count each arrival and each lifting once.

**Not knowing the future**

- What citizens do in a tick depends on the visitors only through the stones that they cover in that
  tick. It makes no difference what the solids are, what they'll do later or what has been named.
- The stones that a visitor covers come from its slice at that very tick. There are none before it
  arrives or after it has gone.
- A visitor sinks and travels at a steady speed, to within a millionth of a stone, and nothing in a
  day changes it. This is for solids and paths of up to 100 stones, and times up to a million ticks.

**Rope**

- The ropes that are laid and the spare ones always add up to the supply. One can be laid just when
  there's a spare and none is on the same two posts. Reclaiming any gives back exactly one.
- Going by the distances that were measured, pointing picks a rope just when one is within reach. No
  other is nearer by more than rounding, and none that's as near is shorter.
- A press that strays more than 6 pixels is a drag from then on, even if it comes back. Pressing and
  moving reclaim nothing, and nor does letting go of a drag.
- Laying and reclaiming change nothing but the ropes, the routes and any call that's left with no
  route, and every walker's route is a shortest one again at once.
- A rope closes the stone nearest to it in each column that it passes, or in each row if it's steep,
  and no others.
- No walker goes from one stone to the next across the straight line between a rope's posts, unless
  that rope lies over the stone that they're leaving.

**Sliding**

- A slide moves every rope's end that's on either of its two posts by its columns and rows, and no
  other end. The number of spare ropes stays the same.
- Ropes that shared a post before a slide still share one after it.
- It moves no citizen, changes nobody's errand and counts none. It changes nothing but the ropes, the
  routes and any call that's left with no route, and every route is a shortest one again at once.
- A slide is refused just when it would put a post out of town, stretch a rope past 12 stones, bring
  a rope's two ends together, or leave two ropes on the same two posts.
- One that's refused or goes nowhere leaves the day exactly as it was.

**The whistle**

- It's blown just when the stone is open and the last blow was long enough ago. A refusal changes
  nothing.
- It's heard by just the walkers within five stones, and everyone else is left exactly as they were.
  Each who hears it stops feeling and drops any earlier call. They have a shortest route to its
  stone at once, unless there's none or they're already there.
- A call lasts until they've reached its stone, have no route to it or are lifted, and no longer.
- A blow changes nobody's errand and counts none. An errand is counted only at the walker's own
  door.
- Nobody in the town "without you" is ever called.

**Names and stars**

- A visitor's right name is always among its choices, and no other is accepted. While the visitor
  has a card, only the wait after a wrong name holds it up. A guess changes nothing for the citizens
  or for other visitors.
- A visitor has a forecast and an arrow's path just when it's been named. The forecast has every
  stone that it covers now or will cover, and no others.
- The town "without you" starts as the real one does, and does just what that would with no rope
  and no whistle.
- There's one star for at least one more errand, one for at most half as many lifted along with at
  least three quarters as many errands, and one for naming every visitor with no wrong name.
- A warden who costs the town most of its errands gets no star but the one for naming.
- The number of errands that's worked out for the star for safety is the least that will do.
- Recording a day never lowers its stars, or changes another day's.

## What's checked as it runs

A rope's length is checked whenever one is made, and saved stars are checked as they're read. If any
day's are damaged, every day starts again with no stars.

## What's only tested

`stet test` tries all of the following, and none of it is proved.

**Shapes and paths**

- Slices are true, and an outline keeps up with its solid. For each of the twelve solids, the outline
  at moments all through its 25 seconds is compared with a separate test of which points are inside
  the solid. Some are compared with known areas too.
- The stones that a shape touches are found correctly. They're compared with a separate test of each
  stone, for all twelve solids, the houses, the trees and generated shapes. A stone that's within a
  millionth of being touched may go either way.
- The real solids and paths are within the 100 stones that the proof of steady speed allows.
- Paths are 6 to 10 stones long, in bounds, spread over the town and never meet. That's tried on
  generated draws, and stone by stone on twenty days. The code that draws them isn't told which
  solids are coming.

**The day**

- An errand's goal is a far door.
- Each visitor has a card to itself for all of its passage, on each of the six days.
- The figures that the claims take from the code are right. Those are eight ropes of 12 stones, the
  length of a day and of a passage, and the seconds spent feeling, lifted, and waiting after a wrong
  name or a blow.
- The two wardens above get the figures in their table, and the second earns three stars on one
  chosen draw of each day.
- The same seed and moves give the same day. The tests keep digests of one draw of each day, and of
  every footstep of three Mondays.
- Dusk comes just when the day is over, and the replay has an entry for each tick. Those are the two
  tested claims in game.stet.
- Nothing crashes or hangs.

**The mouse, touch and keys**

- Each click, drag and key makes the move that it should. That includes passing on the pointer's true
  place, measuring how far it is from a rope, and reclaiming on a press of 6 pixels or less.
- Holding a rope, or cancelling a slide, changes nothing about the day.
- Being asked whether to leave, and staying, changes nothing. One day on the page is asked five
  times, and other tests try keys, clicks and a finger behind the question.
- The focus goes where it should, and each screen is scrolled to the right place.
- The first Monday above goes as it says, with each of the four solids coming first.

**What the page shows**

- The page's totals and stars are right, and the browser keeps the stars. One test plays a day on the
  page, with pauses, hurrying, ropes, slides, whistles and names, and compares it with the same day
  played by the rules alone. The whole-day totals in dusk.tests are recorded from runs, and show only
  that something changed.
- The "!", the door marks and the count under the town show those who have no way through.
- No forecast or arrow is drawn before its visitor is named.
- No number hides an arrow's tip. That's tried every half second of 15 draws, at five widths.
- For all else that the page draws and says, the tests read back its figures, sample its canvases,
  and try it in windows of several shapes and sharpnesses.

Nothing checks how the sounds sound, or the colors of the page's text and buttons. The tests can't
turn on high contrast, so they read the stars' shapes.

## The code

It's all under site/src.

- The folder rules has the rules, with no vars or views. Start at day.stet. Its folder proofs has
  the rules that compare two days, and the geometry of ropes.
- The folder draw paints the canvases, and views has the markup.
- game.stet holds the day and its clock, roping.stet what the warden has in hand, and replay.stet the
  time at dusk. commands.stet hears the keys, and says who has them.
- A visitor's path is a `Track` in the code, since Stet has a `Path` of its own.

A file's tests are beside it, under the same name. The page tests that span several files are named
for their subjects, as are pressing.tests, sliding.tests, whistling.tests and scrolling.tests. The
page tests share helpers.tests, and the rules' tests share rules/fixtures.tests.

The whole suite takes about ten minutes, so as you work, run one file at a time, as in
`stet test site/src/sliding.tests`. A change has to pass these two:

    stet prove --thorough
    stet test --thorough --scripts

The page uses Stet's look, icons, dialog and shortcuts. It leaves out toasts, since they'd cover a
card, and one line under the town says what's happened. It leaves out tooltips and widgets/floating,
since a box that floats beside a choice would cover a sketch, another choice or the town. It leaves
out extra/gestures, since the tilted view only turns by a plain drag, and has nothing to pan or zoom.
