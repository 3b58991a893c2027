@import "stet/look";

@palette { color: #58c4f0; gray: cool }

:root {
  --font-heading: "Iowan Old Style", Palatino, Georgia, serif;
  --night: #0b1126;
  --mist: #a3b5d9;
  --lamp: #ffd68a;
  --wind: #a5f3d5;
  background: var(--night);
}

/* The look's grays are turned to the blues of the night. */
main.dark {
  --background: #0b1126;
  --card: #141d3d;
  --popover: #141d3d;
  --secondary: #232f55;
  --muted: #1b264a;
  --accent: #2c3b69;
  --border: #2c3b69;
  --muted-foreground: var(--mist);
}

main {
  display: grid;
  grid-template: minmax(0, 1fr) minmax(2.5rem, auto) minmax(6.75rem, auto) / minmax(0, 1fr) auto;
  height: 100dvh;
  outline: none;
  background: var(--night);
  color: #e9f3ff;
  font-variant-numeric: tabular-nums;
  touch-action: manipulation;
}

/* The hook is beside the caption, and not in the picture, where it would hide things. */
main > :not(dialog) { grid-column: 1 / -1; }
main > .hook { grid-column: 2; width: 8.5rem; margin: 0.125rem 2vw 0.125rem 0; }
main:has(> .hook) > .caption { grid-column: 1; }

/* The header lies over the picture's head, where no piece ever is. The hint and the forecast lie
   over its foot, where no letter ever hangs. If either needs more room, the picture shrinks away
   from it, and the clouds' color fills the gap. These measures are in the units of stage.stet. */
.stage {
  /* This has to equal `height` in stage.stet. */
  --picture-height: 700;

  /* This is `cloud_y` in stage.stet, less half of the tallest piece and some room for it to tilt.
     paint/falling.tests checks that it's small enough. */
  --head: 70;

  position: relative;
  display: grid;
  grid-template-columns: 100%;
  grid-template-rows:
    minmax(calc(100% * var(--head) / var(--picture-height)), auto) minmax(0, 1fr) auto;
  container-type: size;
  background: #151c3a;
  user-select: none;
}

/* This is what's left below `wire_y` in stage.stet, the wire's deepest sag and the tallest stack of
   tiles. views/hint.tests checks that it's small enough, here and below. */
.stage > * { --foot: 84; }

/* At 4 / 3 a span is 179 units wide, which has to be at least `narrowest_row` in tiles.stet. A word
   is then laid out in a row, which doesn't hang as low. */
@container (aspect-ratio > 4 / 3) {
  .stage > * { --foot: 120; }
}

/* The picture's middle fills the grid's middle row, and its head and foot reach out of that. */
canvas {
  --middle: calc(var(--picture-height) - var(--head) - var(--foot));
  position: absolute;
  grid-area: 2 / 1 / 3 / 2;
  top: calc(-100% * var(--head) / var(--middle));
  width: 100%;
  height: calc(100% * var(--picture-height) / var(--middle));
  touch-action: none;
}

/* A browser moves a finger's tap to the nearest thing that seems to react, so without this it would
   take a tap on a new piece for one on the toolbar. */
canvas:active { outline: none; }

.stage > header {
  position: relative;
  display: flex;
  flex-wrap: wrap;
  align-items: center;
  align-self: start;
  margin: 0.5rem max(2%, 0.6rem) 0;
}

.notices {
  position: relative;
  display: flex;
  flex-direction: column;
  grid-row: 3;
  min-height: calc(100cqh * var(--foot) / var(--picture-height));
  pointer-events: none;
}

.caption {
  place-self: center;
  margin: 0;
  padding: 0 2%;
  font-size: clamp(0.72rem, 1.6vw, 1.05rem);
  line-height: 1.15;
  text-align: center;
}

.tile {
  margin-inline-end: 1px;
  padding: 0.15em 0.25em;
  border-radius: 0.25em;
  font: 700 0.85rem ui-monospace, "SF Mono", Menlo, Consolas, monospace;
}

.tile-root { background: #f9cb7a; color: #3c2406; }
.tile-prefix { background: #b0ecf8; color: #06364a; }
.tile-suffix { background: #d6cefc; color: #261a63; }

dialog::backdrop { background: rgb(4 7 20 / 0.25); }
dialog h2 { outline: none; font-size: 1.9rem; }
dialog.roomy { width: 44rem; max-width: calc(100vw - 1rem); }
dl.shortcuts { margin-top: 1rem; columns: 2; column-gap: 2.5rem; }
dialog.book { width: 54rem; height: 46rem; }
td.book-word { color: var(--lamp); font-weight: 700; }

/* Where there's room, the caption stays under the middle span. */
@media (width >= 75rem) and (height >= 30rem) {
  main:has(> .hook) > .caption { padding-inline-start: calc(8.5rem + 4vw); }
}

/* The hook is tall enough for a finger. */
@media (pointer: coarse) {
  main > .hook { min-height: 2.75rem; }
}

/* The row has room for four lines of caption, so that the picture doesn't jump. */
@media (width < 60rem) {
  main > .hook { width: 3.5rem; min-height: 3.125rem; }
}

@media (width < 20rem) {
  .stage > header { margin-inline: 0.25rem; }
}

@media (height < 30rem) {
  .stage > header { margin-top: 0; }
}

/* A phone on its side has little height to spare, so there the hook is at the edge. A zoomed phone
   can be as low when it's upright, but needs all of its width for the gauges. */
@media (height < 30rem) and (width >= 30rem) {
  main { grid-template-rows: minmax(0, 1fr) minmax(1.4rem, auto) minmax(4.5rem, auto); }
  main > :not(dialog) { grid-column: 1; }
  main > .hook { grid-area: 1 / 2 / -1; align-self: center; width: 3.25rem; height: 6rem; margin: 0.25rem; }
}
