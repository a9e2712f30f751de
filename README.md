# Visitors from Above Flatland

A game in a web page. You're the warden of a flat town, through which fingers, cones, rings, forks
and teapots keep sinking. You see only their slices. Guess what each one is, rope it off, and keep
the citizens' errands running. At dusk the view tilts up, and replays the day as it really was.

    stet run --watch    # serves it at http://127.0.0.1:8080
    stet release        # writes the site to site/dist

It's written in Stet, whose pages are experimental. It has been tried only in Chromium. Running it
needs Node 22.15 or later, and its page tests need Chromium.

## How to play

- **Name a visitor** on its square's card. The right name shows how far it has yet to spread. A
  wrong one is struck out, and costs four seconds of the day. The field guide (G) has the slices of
  all twelve solids.
- **Drag to lay a rope,** and click one to take it back. With the keys, the arrows move a cursor
  (four stones with Shift), Enter ties each end, Delete reclaims and Escape cancels.
- **Pause** (P) whenever you like, since you can still name and rope. H hurries, and R reclaims all.
- **Earn three stars a day,** against the same day with no warden: more errands run, at most half as
  many people lifted away, and every visitor named at the first try.

There are six days, in any order. Their visitors are drawn afresh at each try. The browser keeps
your best stars, but not a day that you leave halfway.

## The rules

1. **Every outline is the true slice of a solid that moves steadily.** A solid is a mesh of
   triangles, which sinks straight down at one speed, and is through in 25 seconds. The same mesh is
   sliced by day and drawn at dusk.
2. **Citizens take the shortest route round ropes and present outlines, and don't know the future.**
   They walk from stone to stone in eight directions, where a diagonal counts as 1.4, and choose
   again in the middle of each stone. Any stone that an outline touches is closed, as is a line of
   stones under each rope. Someone who has a rope laid on top of them may step off to either side.
3. **Rope comes in eight lengths, and any can be reclaimed.** Each reaches up to 12 stones.

The brief left the danger open. Here a walker stops for three seconds to feel an outline that they
pass, and is lifted away if it reaches their stone. They're home again six seconds later. People
indoors are safe.

## What's proved

These hold for every call that returns. `stet prove` checks them.

- A route is as short as any over the open stones, and there's no route only if none exists.
- A walker who leaves the middle of a stone sets off along such a route. They never step onto a
  closed stone or cut the corner of one.
- The ground that a day builds for its citizens is closed just where there's a house, a tree, a rope
  or a present outline. Finding which stones each of those covers is only tested, and so is handing
  that ground to each walker.
- A citizen is lifted just when they're out walking on one of the stones that are given as covered.
- The ropes that are laid and the spare ones always add up to eight. A new rope can be laid whenever
  one is spare, and reclaiming one leaves the others where they are. A rope's length is checked
  whenever one is made.
- A visitor's right name is always among its choices, and only that name solves it. It has a
  forecast just when it's solved, and that has every stone that it's yet to cover, and no others.
- Recording a day never lowers its stars, or changes another day's.

## What's only tested

- That slices are true. They're compared with known areas, and with a separate test of which points
  are inside each of the twelve solids. The steady speed is tested too.
- That no step from an open stone crosses a rope, for a rope of every length and direction.
- That citizens do the same whatever is about to come, and whatever the warden has named.
- That a simple warden earns three stars on one draw of each day. Some draws are harder.
- All that the page shows, and its handling of the mouse, touch and keys. The tests read back its
  figures and sample its canvases. Nothing checks how the sounds sound.

## The code

- site/src/rules has the rules, with no vars or views. Start at day.stet.
- site/src/draw paints the canvases, and site/src/views has the markup.
- game.stet, roping.stet and replay.stet hold the page's state.

The page uses Stet's look, icons, dialog, tooltips and shortcuts. It leaves out toasts, since they'd
cover a card, and one line under the town says what's happened. It leaves out extra/gestures, since
the tilted view only turns by a plain drag, and has nothing to pan or zoom.
