@import "stet/look";

@palette { color: #58c4f0; gray: cool }

:root {
  --font-heading: "Iowan Old Style", Palatino, Georgia, serif;
  --night: #0b1126;
  --mist: #a3b5d9;
  --lamp: #ffd68a;
  --wind: #a5f3d5;
  background: var(--night);
}

/* The look's grays are turned to the blues of the night. */
main.dark {
  --background: #0b1126;
  --card: #141d3d;
  --popover: #141d3d;
  --secondary: #232f55;
  --muted: #1b264a;
  --accent: #2c3b69;
  --border: #2c3b69;
  --muted-foreground: var(--mist);
}

main {
  display: grid;
  grid-template: minmax(0, 1fr) minmax(2.5rem, auto) minmax(6.75rem, auto) / minmax(0, 1fr);
  height: 100dvh;
  outline: none;
  background: var(--night);
  color: #e9f3ff;
  font-variant-numeric: tabular-nums;
  touch-action: manipulation;
}

.stage { position: relative; container-type: size; user-select: none; }
canvas { display: block; width: 100%; height: 100%; touch-action: none; }

.stage > header {
  position: absolute;
  inset: 0.5rem max(2%, 0.6rem) auto;
  display: flex;
  align-items: center;
}

.caption {
  place-self: center;
  margin: 0;
  padding: 0 2%;
  font-size: clamp(0.72rem, 1.6vw, 1.05rem);
  line-height: 1.15;
  text-align: center;
}

dialog::backdrop { background: rgb(4 7 20 / 0.25); }
dialog h2 { outline: none; font-size: 1.9rem; }
dialog.roomy { width: 44rem; max-width: calc(100vw - 1rem); }
dl.shortcuts { margin-top: 1rem; columns: 2; column-gap: 2.5rem; }
dialog.book { width: 54rem; height: 46rem; }
td.book-word { color: var(--lamp); font-weight: 700; }

/* A phone on its side has little height to spare. */
@media (height < 30rem) {
  main { grid-template-rows: minmax(0, 1fr) minmax(1.4rem, auto) minmax(4.5rem, auto); }
}
