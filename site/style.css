@import "stet/look";

@palette { color: #58c4f0; gray: cool }

:root {
  --font-heading: "Iowan Old Style", Palatino, Georgia, serif;
  --night: #0b1126;
  --mist: #a3b5d9;
  --lamp: #ffd68a;
  background: var(--night);
}

main {
  display: grid;
  grid-template: minmax(0, 1fr) 7rem / minmax(0, 1fr);
  height: 100dvh;
  outline: none;
  background: var(--night);
  color: #e9f3ff;
  font-variant-numeric: tabular-nums;
  touch-action: manipulation;
}

.stage { position: relative; container-type: size; user-select: none; }
canvas { display: block; width: 100%; height: 100%; touch-action: none; }

.stage > header {
  position: absolute;
  inset: 0.5rem max(2%, 0.6rem) auto;
  display: flex;
  align-items: center;
}
