@import "stet/look";

@palette { color: #f8de7e; gray: neutral }

:root {
  --slate: #232f31;
  --chalk: #f4f1e6;
  --dim: #b4bdba;
  --rule: #f4f1e640;
  --yellow: #f8de7e;
  --blue: #86c8ee;
  --green: #9ade8b;
  --pink: #f6a6bd;
  --violet: #c5aef5;
  --wood: repeating-linear-gradient(1deg, #0000 0 5px, #00000014 6px 7px, #0000 8px 13px), linear-gradient(#7d5836, #654428);
  --font-sans: "Iowan Old Style", "Palatino Linotype", Palatino, Georgia, "Liberation Serif", serif;
  --font-size: 1.0625rem;
}

body { color: var(--chalk); background: #151b1c; }

/* The slate is as large as the window's height allows, with the notes beside it. */
main {
  display: grid;
  grid-template-columns: minmax(0, max(40rem, (100dvh - 9.5rem) * 14 / 9)) 20.5rem;
  gap: 0.6rem 1.1rem;
  place-content: center;
  min-height: 100dvh;
  padding: 0.5rem 1.1rem;
  color: var(--chalk);
  background: none;
}

main > header { grid-column: 1 / -1; display: flex; flex-wrap: wrap; gap: 0 1rem; align-items: center; justify-content: space-between; }
h1 { margin: 0; font-size: 1.9rem; line-height: 1; }
.date { margin: 0; font-size: 1.2rem; color: var(--yellow); }
.chalked { display: inline-block; height: 1.3em; max-width: 100%; vertical-align: middle; fill: none; stroke: currentColor; stroke-width: 1.8; stroke-linecap: round; stroke-linejoin: round; }

.frame { align-self: start; padding: 0.7rem 0.7rem 0; background: var(--wood); border-radius: 0.7rem; box-shadow: 0 0.4rem 1.5rem #0009, inset 0 1px #fff3; }
.slate { overflow: hidden; border-radius: 0.25rem; box-shadow: 0 0 0 2px #0006; }
canvas { display: block; width: 100%; aspect-ratio: 14 / 9; background: var(--slate); }

.tray, .tray .group { display: flex; flex-wrap: wrap; gap: 0.35rem; }
.tray { justify-content: space-between; padding: 0.6rem 0; }
button { color: var(--tint, var(--chalk)); }
.tray button { background: var(--slate); border: 1px solid #0007; }
.tray button:hover { background: #334245; }
.tray button[aria-pressed="true"] { color: var(--slate); background: var(--chalk); }
.pause { min-width: 5.6rem; }
