@import "stet/look";

@palette { color: #58c4f0 }

html { background: #0b1126; }

main {
  position: relative;
  display: grid;
  grid-template: minmax(0, 1fr) auto / minmax(0, 1fr);
  height: 100dvh;
  background: #0b1126;
  color: #e9f3ff;
}

canvas { width: 100%; height: 100%; touch-action: none; }
