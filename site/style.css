@import "stet/look";

@palette { color: #f2b632; gray: cool }

:root {
  --font-heading: "Iowan Old Style", Palatino, Georgia, "Liberation Serif", serif;
  --radius: 8px;
  --night: #14162b;
  --panel: #1f2240;
  --edge: #363a63;
  --paper: #f4ecd8;
  --faint: #b0b2cf;
  --gold: #f2b632;
  --good: #8fdca4;
  --bad: #ff9d8f;
}

body {
  background: radial-gradient(ellipse at 35% 0%, #272a55, var(--night) 70%) fixed var(--night);
  color-scheme: dark;
}

/* The board is as large as it can be while all of the page fits in the window. */
main {
  display: grid;
  grid-template-columns: minmax(0, max(42rem, (100dvh - 11rem) * 1.5)) 20.5rem;
  justify-content: center;
  align-content: start;
  gap: 0.6rem 1rem;
  min-height: 100dvh;
  padding: 0.75rem 1rem;
  color: var(--paper);
  background: none;
}

main > header {
  grid-column: 1 / -1;
  display: flex;
  align-items: center;
  gap: 0.5rem 2rem;
  min-height: 3.1rem;
}

h1, h2, h3 { font-family: var(--font-heading); font-weight: 600; margin: 0; color: var(--paper) }
h1 { font-size: 1.45rem; white-space: nowrap }
h1 i { color: var(--gold); font-weight: 400 }

main > header nav { display: flex; gap: 0.4rem; margin-inline-start: auto }

#board, #overlook {
  display: block;
  width: 100%;
  aspect-ratio: 3 / 2;
  border-radius: 6px;
  touch-action: none;
  user-select: none;
}

#board { cursor: crosshair }
#board.paused { box-shadow: 0 0 0 3px var(--gold) }

/* All of the tilt can be seen at once, however low the window is. */
#overlook { max-width: calc((100dvh - 1rem) * 1.5); margin-inline: auto; scroll-margin: 0.5rem; cursor: grab }

#board.over-rope { cursor: pointer }

.stage { container-type: inline-size }
.toolbar { display: flex; flex-wrap: wrap; align-items: center; gap: 0.5rem; margin-top: 0.6rem }
.toolbar .end { margin-inline-start: auto }
:where(main) button:not(.primary) { background: var(--panel); border: 1px solid var(--edge) }
:where(main) button:not(.primary):hover:enabled { background: var(--edge) }
.toolbar button[aria-pressed="true"]:enabled { background: var(--gold); color: var(--night) }

/* It has room for its countdown, so that no button moves. */
#whistle { width: 8em; padding-inline: 0; font-variant-numeric: tabular-nums }
#whistle:disabled { opacity: 0.75 }

#spare { font-variant-numeric: tabular-nums; white-space: nowrap; margin-inline-end: 0.5rem }
#advice { margin: 0.5rem 0 0; min-height: 1.5em; font: italic 1.1rem var(--font-heading); text-align: center }

.coils { display: flex; gap: 3px }
.coils span { width: 1.15rem; height: 1.15rem; border: 6px double #e0a63c; border-radius: 50% }
.coils .spent { border: 1px dashed var(--faint); opacity: 0.6 }

.tally { display: flex; gap: 1.75rem; margin: 0 auto }
.tally > div { display: block }
.tally dt { font-size: 0.7rem; letter-spacing: 0.08em; text-transform: uppercase; color: var(--faint) }
.tally dd { margin: 0; font-size: 0.8rem; color: var(--faint); white-space: nowrap; line-height: 1.2 }
.tally b { font-size: 1.4rem; font-variant-numeric: tabular-nums; color: var(--paper); margin-right: 0.2rem }
.tally .met b { color: var(--good) }

aside { display: flex; flex-direction: column; gap: 0.6rem; min-width: 0 }

/* These hues match those in draw/ink.stet. */
.coral { --hue: 35 }
.teal { --hue: 185 }
.violet { --hue: 298 }

.number {
  flex: none;
  width: 1.5em;
  border-radius: 50%;
  font: bold 1rem / 1.5 var(--font-sans);
  text-align: center;
  color: var(--night);
  background: oklch(76% 0.135 var(--hue));
}

/* A visitor's number stands beside its outline, and lets a click or a finger through to the town. */
.town { position: relative }

.town .number {
  position: absolute;
  box-shadow: inset 0 0 0 1.5px var(--night), 0 0 0 1.5px white;
  pointer-events: none;
  user-select: none;
}

.town .faint { opacity: 0.35 }
.town .north { translate: -50% -115% }
.town .south { translate: -50% 15% }
.town .east { translate: 15% -50% }
.town .west { translate: -115% -50% }
.town .north_east { translate: -4% -96% }
.town .north_west { translate: -96% -96% }
.town .south_east { translate: -4% -4% }
.town .south_west { translate: -96% -4% }

.portrait { display: block; width: 2.9rem; aspect-ratio: 1; flex: none }

/* A card is the same size whatever is on it, so that no button moves as visitors come and go. */
.visitor-card {
  --accent: oklch(76% 0.135 var(--hue));
  --sketch: clamp(6rem, (100dvh - 21rem) / 3, 9.4rem);
  display: grid;
  grid-template: 1.5rem var(--sketch) 1.2rem / var(--sketch) 1fr;
  gap: 0.35rem 0.5rem;
  padding: 0.6rem 0.7rem;
  border: 1px solid var(--edge);
  border-radius: 10px;
  background: var(--panel);
  transition: border-color 0.3s, box-shadow 0.3s;
}

.visitor-card:has(.choices) { border-color: var(--accent); box-shadow: 0 0 14px -4px var(--accent) }
.visitor-card > header, .visitor-card > p { grid-column: 1 / -1; margin: 0 }
.visitor-card > header { display: flex; align-items: baseline; gap: 0.35rem }
.visitor-card .number { align-self: start }
.visitor-card h2 { font-size: 1.1rem; color: var(--accent) }
.leaves, .caption { font-size: 0.78rem; color: var(--faint); font-variant-numeric: tabular-nums }

/* A clue takes the place of the card's title, and has room there for two lines. */
.clue { align-self: end; margin: 0 0 -0.1rem; font-size: 0.78rem; line-height: 1.15 }
.leaves { flex: none; margin-inline-start: auto; align-self: start; line-height: 1.5rem }

/* When the keys scroll a choice into sight, its clue comes too. */
.choices button { scroll-margin-top: calc(var(--sketch) / 2 + 2.5rem) }

.quiet { grid-row: 2; place-self: center; font: italic 1.05rem var(--font-heading); color: var(--faint) }
.sketch { width: 100%; aspect-ratio: 1; border-radius: 6px; background: var(--paper) }

.choices { display: grid; grid-template: 1fr 1fr / 1fr 1fr; gap: 0.3rem; min-height: 0 }

.choices button {
  flex-direction: column;
  gap: 0;
  height: auto;
  min-width: 0;
  min-height: 0;
  padding: 0;
  font-size: 0.78rem;
  line-height: 1.2;
  background: var(--night);
  border: 1px solid var(--edge);
}

.choices button:hover:enabled { border-color: var(--accent); background: var(--edge) }
.choices .ruled-out { text-decoration: line-through; opacity: 0.3 }
.solution { display: grid; place-content: center; justify-items: center }
.solution h3 { font-size: 1.15rem }
.solution .portrait { width: calc(var(--sketch) - 2rem) }
.choices .portrait { width: calc(var(--sketch) / 2 - 1.4rem) }

.toolbar input { flex: 1; min-width: 0 }
.replay { min-width: 5.5rem }

.panel {
  display: flex;
  flex-direction: column;
  gap: 0.75rem;
  padding: 1rem;
  border: 1px solid var(--edge);
  border-radius: 10px;
  background: var(--panel);
}

.panel h2 { font-size: 1.5rem; outline: none }
.panel h3 { font-size: 1.1rem }
.panel p { margin: 0 }
.panel small { display: block; font-size: 0.78rem; line-height: 1.3; color: var(--faint) }
.panel footer { display: flex; flex-wrap: wrap; gap: 0.5rem }
.panel footer > * { flex: 1 1 auto }

.aims { display: grid; gap: 0.5rem; margin: 0; padding: 0; list-style: none }
.aims li { display: flex; gap: 0.6rem; align-items: center; margin: 0 }
.star { font-size: 1.7rem; line-height: 1; color: var(--faint) }
.star.earned { color: var(--gold); text-shadow: 0 0 12px rgb(242 182 50 / 0.5) }

.gallery { display: grid; grid-template-columns: repeat(3, minmax(0, 1fr)); gap: 0.3rem }

.gallery button {
  flex-direction: column;
  gap: 0;
  height: auto;
  padding: 0.25rem 0;
  line-height: 1.25;
  background: var(--night);
}

.gallery button.passing { border-color: oklch(76% 0.135 var(--hue)) }
.gallery small { font-size: 0.68rem; font-weight: 400; color: var(--bad) }
.gallery small.met { color: var(--good) }

.welcome ol { display: grid; gap: 0.35rem; margin: 0; padding-inline-start: 1.2rem }
.welcome li { margin: 0 }
.welcome li b, .welcome li::marker { color: var(--gold) }
.welcome > button { min-height: 2.6rem; font-size: 1rem; font-weight: 600 }

.week { display: grid; gap: 0.25rem }

.week button {
  justify-content: space-between;
  height: auto;
  padding: 0.25rem 0.7rem;
  text-align: start;
  line-height: 1.25;
  background: var(--night);
}

.week small { font-weight: 400 }
.week .star { font-size: 1.15rem }

dialog.confirm { background: var(--panel) }
dialog.confirm h2 { font-size: 1.5rem }
dialog.confirm p { margin: 0.5rem 0 0; color: var(--faint) }
dialog.confirm .danger { color: var(--bad) }

.guide { width: min(62rem, 100vw - 1.5rem); max-width: none; color: var(--paper); background: var(--panel) }
.guide > header { display: flex; flex-wrap: nowrap; justify-content: space-between; align-items: center; gap: 1rem }
.guide h2 { font-size: 1.5rem }
.guide .shortcuts { display: flex; flex-wrap: wrap; gap: 0.4rem 2rem }

.species {
  display: grid;
  grid-template-columns: repeat(auto-fill, minmax(min(26rem, 100%), 1fr));
  gap: 0.7rem 1.5rem;
  padding: 0;
  list-style: none;
}

.species li { display: grid; grid-template-columns: 20% minmax(0, 1fr); gap: 0.6rem; align-items: center; margin: 0 }
.species .portrait { width: 100% }
.species p { margin: 0 0 0.25rem; font-size: 0.8rem; line-height: 1.25; color: var(--faint) }
.species b { font: 600 1.05rem var(--font-heading); color: var(--gold) }
.filmstrip { display: block; width: 100%; aspect-ratio: 8; border-radius: 4px }
.filmstrip { background: linear-gradient(90deg, var(--paper) 50%, #e9dfc5 50%) 0 0 / 25% }

@media (max-width: 72rem) {
  main > header nav span { display: none }
  main:has(.tally) h1 { font-size: 1.1rem }
  .tally { gap: 1rem }
  .coils { display: none }
}

/* The tools stay in one row, however narrow the town is. An em is larger on a touch screen. */
@container (max-width: 51em) {
  .coils span { width: 0.8rem; height: 0.8rem; border-width: 4px }
  .coils .spent { border-width: 1px }
}

@container (max-width: 46em) {
  .coils { display: none }
}

@container (max-width: 38em) {
  .town + .toolbar { gap: 0.3em; font-size: min(0.875rem, 3.8cqi) }
  .town + .toolbar button { padding-inline: 0.45em; font-size: inherit }
  .toolbar svg { display: none }
  #whistle { width: 5.4em; padding-inline: 0 }
  #spare { margin-inline-end: 0 }
}

/* On a narrow screen the cards go below the town, and their choices go in one row. A finger on the
   town doesn't scroll, so the town always leaves some of the window free. */
@media (max-width: 52rem) {
  main {
    --town: minmax(0, calc((100dvh - 4.5rem) * 1.5));
    grid-template-columns: var(--town);
    padding: 0.5rem;
  }

  main > header { flex-wrap: wrap; gap: 0.3rem 0.5rem; min-height: 0 }
  h1 { font-size: 1.1rem }
  main:has(.tally) h1 { font-size: 1rem }
  main > header nav button { padding-inline: 0.6rem }
  .tally { order: 1; width: 100%; justify-content: space-between; gap: 0.5rem }
  .tally b { font-size: 1.1rem }
  .tally dd { font-size: 0.72rem }
  .toolbar { gap: 0.3rem }
  .toolbar button { padding-inline: 0.45rem }
  .toolbar svg { display: none }
  #advice { font-size: 0.9rem; min-height: 2.5em; line-height: 1.25; align-content: center; margin-top: 0.2rem }
  #overlook { touch-action: pan-y }

  aside { gap: 0.35rem }

  .visitor-card {
    --sketch: 4rem;
    grid-template: 1.1rem var(--sketch) 0.85rem / var(--sketch) 1fr;
    gap: 0.15rem 0.4rem;
    padding: 0.35rem 0.5rem;
  }

  .visitor-card h2 { font-size: 0.95rem }
  .visitor-card .number { width: 1.2rem; font-size: 0.9rem; line-height: 1.2rem }
  .caption { font-size: 0.7rem; line-height: 1.2 }
  .clue { font-size: 0.7rem; line-height: 1.05 }
  .choices { grid-template: 1fr / repeat(4, 1fr) }
  .choices .portrait, .solution .portrait { width: 2.5rem }
  .solution { display: flex; align-items: center; gap: 0.5rem }
}

/* A phone on its side has room for those cards beside the town. */
@media (min-width: 40rem) and (max-width: 52rem) and (orientation: landscape) {
  main { grid-template-columns: var(--town) minmax(19.5rem, 1fr); column-gap: 0.5rem }
}
