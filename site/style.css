@import "stet/look";

@palette { color: #f8de7e; gray: neutral }

:root {
  --slate: #232f31;
  --chalk: #f4f1e6;
  --dim: #b4bdba;
  --rule: #f4f1e640;
  --yellow: #f8de7e;
  --blue: #86c8ee;
  --green: #9ade8b;
  --pink: #f6a6bd;
  --orange: #f2a865;
  --wood: repeating-linear-gradient(1deg, #0000 0 5px, #00000014 6px 7px, #0000 8px 13px), linear-gradient(#7d5836, #654428);
  --font-sans: "Iowan Old Style", "Palatino Linotype", Palatino, Georgia, "Liberation Serif", serif;
  --font-size: 1.0625rem;
}

body { color: var(--chalk); background: #151b1c; }

/* The slate is as large as the window's height allows, with the notes beside it. */
main {
  display: grid;
  grid-template-columns: minmax(0, max(40rem, (100dvh - 9.5rem) * 14 / 9)) 20.5rem;
  gap: 0.6rem 1.1rem;
  place-content: center;
  min-height: 100dvh;
  padding: 0.5rem 1.1rem;
  color: var(--chalk);
  background: none;
}

h1 { align-self: end; margin: 0; font-size: 1.9rem; line-height: 1; }
.date { margin: 0; font-size: 1.2rem; color: var(--yellow); }
.year { position: relative; display: flex; height: 0.35rem; margin-top: 0.1rem; }
.year span { background: var(--tint); }
.season-spring { --tint: var(--green); }
.season-summer { --tint: var(--yellow); }
.season-autumn { --tint: var(--orange); }
.season-winter { --tint: var(--blue); }
.today { --tint: var(--chalk); position: absolute; top: 50%; width: 0.85rem; height: 0.85rem; border: 2px solid #151b1c; border-radius: 50%; translate: -50% -50%; }
.chalked { display: inline-block; height: 1.3em; max-width: 100%; vertical-align: middle; fill: none; stroke: currentColor; stroke-width: 1.8; stroke-linecap: round; stroke-linejoin: round; }

.frame { align-self: start; padding: 0.7rem 0.7rem 0; background: var(--wood); border-radius: 0.7rem; box-shadow: 0 0.4rem 1.5rem #0009, inset 0 1px #fff3; }
.slate { overflow: hidden; border-radius: 0.25rem; box-shadow: 0 0 0 2px #0006; }
canvas { display: block; width: 100%; aspect-ratio: 14 / 9; background: var(--slate); user-select: none; }
.can-draw { cursor: crosshair; }
.can-touch { cursor: pointer; }

/* A mark is level with the mountains, below the trolls' writing and above the meadow. */
.marked { position: relative; outline: none; }
.mark { --tint: var(--yellow); position: absolute; top: 37%; z-index: 1; width: 2.25rem; height: 3rem; padding: 0; background: #151b1cb3; border: 1px solid var(--rule); }
.mark svg { width: 1.6rem; height: 1.6rem; }
.mark-west { left: 0; border-radius: 0 0.7rem 0.7rem 0; }
.mark-east { right: 0; border-radius: 0.7rem 0 0 0.7rem; }

.tray, .tray .group { display: flex; flex-wrap: wrap; gap: 0.35rem; }
.tray { container-type: inline-size; justify-content: space-between; padding: 0.6rem 0; }
button { color: var(--tint, var(--chalk)); }
.tray button { background: var(--slate); border: 1px solid #0007; }
.tray button:hover { background: #334245; }
.tray button[aria-pressed="true"] { color: var(--slate); background: var(--chalk); }
.pause { min-width: 5.6rem; }

/* The buttons close up before they take a second row. */
@container (max-width: 56rem) {
  .tray button { gap: 0.25rem; padding-inline: 0.35rem; font-size: 0.9rem; }
}

/* The notes take the frame's height, and scroll if they need more. */
aside { contain: size; overflow-y: auto; padding: 0.8rem 1rem; background: var(--slate); border: 0.3rem solid #654428; border-radius: 0.7rem; box-shadow: 0 0.4rem 1.5rem #0009; font-variant-numeric: lining-nums tabular-nums; }
aside p { margin: 0.7rem 0 0; line-height: 1.35; }
aside h2 { margin: 0.9rem 0 0; font-size: 1.3rem; }

.herd { display: grid; grid-template-columns: repeat(4, 1fr); gap: 0.25rem; }
.herd button { padding-inline: 0; font-size: 0.95rem; background: none; border: 1px solid var(--rule); }
.herd button:hover { border-color: currentColor; }
.herd button[aria-pressed="true"] { background: color-mix(in srgb, currentColor 20%, transparent); border-color: currentColor; }

.hints { display: grid; gap: 0.5rem; margin: 0.9rem 0 0; padding: 0; color: var(--dim); line-height: 1.3; list-style: none; }
.hints .chalked { display: block; font-size: 1.25rem; color: var(--tint, var(--yellow)); }

/* The nudge is above the working, whose lines come and go, and has one size whatever it reads. */
.working header { display: grid; grid-template-columns: minmax(0, 1fr) 6rem; gap: 0.4rem; align-items: center; margin: 0.4rem 0 -0.3rem; }
.working h2 { margin: 0; }
.nudge { --tint: var(--yellow); height: 2.75rem; padding-inline: 0; font-size: 0.95rem; background: none; border: 1px solid currentColor; touch-action: manipulation; }
.nudge:hover { background: #334245; }
.nudge[aria-disabled="true"] { --tint: var(--dim); background: none; border-style: dashed; opacity: 1; }

.lines { display: block; margin: 0.4rem 0 0; padding-bottom: 0.4rem; border-bottom: 1px dashed var(--rule); }
.lines div { display: flex; gap: 0.75rem; justify-content: space-between; }
.lines dt { font: inherit; color: var(--dim); }
.lines dd { margin: 0; text-align: end; }
.decision strong { font-size: 1.3rem; color: var(--yellow); }
.doing { font-style: italic; color: var(--dim); }
.worked-out { font-size: 0.9rem; }
.footnote { font-size: 0.85rem; color: var(--dim); }

.figures { display: grid; grid-template-columns: 3rem 1fr auto; gap: 0.6rem; margin: 0; }
.figures dt { font-size: 0.9rem; font-weight: normal; color: var(--dim); }
.figures dd { margin: 0; font-size: 1.55rem; line-height: 1.1; color: var(--tint); }
.toll, .in-piers { --tint: var(--yellow); }
.ford, .rain, .in-river { --tint: var(--blue); }
.clover { --tint: var(--green); }
.in-mouths { --tint: var(--pink); }
.census-bar { display: flex; height: 0.6rem; margin-top: 0.5rem; }
.census-bar span { background: repeating-linear-gradient(115deg, var(--tint) 0 2px, #0000 3px 4px, var(--tint) 5px); }
aside .census { margin: 0.3rem 0 0; font-size: 0.86rem; color: var(--dim); }
.census span { color: var(--tint); }
aside .strain { margin: 0.1rem 0 0.2rem; font-size: 0.84rem; color: var(--orange); }

/* A line that wraps would move the nudge, so each of these keeps room for its longest words. */
.census, .strain, .doing { display: flow-root; }
:is(.census, .strain, .doing)::before { float: left; width: 100%; margin-right: -100%; visibility: hidden; }
.census::before { content: "river 100 + mouth 100 + pier 100 = 300 stones"; }
.strain::before { content: "Strain: 10 tolls + 10 for goats + 10 for rain = 30 of 30"; }
.doing::before { content: "Fetching stones from the ford: 24 of 24."; }

aside [role="tablist"] { margin: 0 0 0.7rem; }
aside [role="tab"] { flex: 1; font-size: 1.05rem; }
aside [role="tabpanel"] { margin: 0; padding: 0; }
.sums { margin: 0.3rem 0 0; padding: 0; color: var(--yellow); list-style: none; }
.sums li { margin: 0; }
.theory, .found { font-style: italic; color: var(--pink); }
.finder { margin-top: 0.7rem; }

/* The list of fallen bridges gets the rest of the panel, and scrolls within that. */
aside:has(.losses), [role="tabpanel"]:has(.losses) { display: flex; flex: 1 0 auto; flex-direction: column; }
aside > * { flex: none; }
aside:has(.losses) h2:first-child { margin-top: 0.2rem; }
.losses { contain: size; flex: 1 0 7rem; margin-top: 0.3rem; }
.losses thead button { margin-inline: -0.25rem; padding-inline: 0.25rem; font-size: 0.9rem; }
.losses :is(th, td) { padding-inline: 0.25rem; }
.losses :is(th, td):last-child { padding-inline-start: 0.7rem; }
.losses tbody :is(th, td) { height: auto; padding-block: 0.3rem; }
.losses, .losses :is(table, thead, tr, th, td) { background: var(--slate); border-color: var(--rule); }

@media (max-width: 60rem) {
  main { grid-template-columns: minmax(0, 1fr); align-content: start; padding: 0.6rem; }
  aside { contain: none; min-height: 34rem; }
  .losses { contain: none; flex: none; max-height: 80dvh; }
}

/* On a phone the slate scrolls sideways, so that the goats stay big enough to touch. */
@media (max-width: 40rem) {
  h1 { font-size: 1.6rem; }
  .frame { padding: 0.4rem 0.4rem 0; }
  .slate { overflow-x: auto; }
  canvas { width: 42rem; max-width: none; }
  .tray .group, .tray button { flex-grow: 1; }
  .tray .meddle { display: grid; grid-template-columns: 1fr 1fr; width: 100%; }
  .working header { grid-template-columns: minmax(0, 1fr); margin-block: 0.9rem 0; }
}
