dl { display: flex; gap: min(2.5rem, 3.5vw); margin: 0; white-space: nowrap; }
dt { color: var(--mist); font-size: 0.7rem; }
dd { margin: 0; font-size: clamp(1rem, 3.4vmin, 1.5rem); font-weight: 700; line-height: 1.1; }
.score { min-width: 2em; color: var(--lamp); }

/* The side padding is the margin in stage.stet, so that each gauge is under its span. */
ol {
  display: grid;
  grid-template-columns: repeat(5, minmax(0, 1fr));
  margin: 0;
  padding: 0 2% 0.5rem;
  list-style: none;
}

.gauge {
  --ice: #8fdcf7;
  display: grid;
  align-content: center;
  gap: 0.4rem;
  margin: 0;
  padding: 0.25rem min(0.75rem, 0.8vw);
  border-radius: 0.75rem;
  container-type: inline-size;
  transition: background 0.15s;
}

.aimed { background: rgb(143 220 247 / 0.1); }
.at-risk { --ice: #ff8a76; }

.reading {
  display: flex;
  align-items: center;
  justify-content: space-between;
  color: var(--mist);
  font-size: 0.75rem;
  line-height: 1.2;
  white-space: nowrap;
}

.strain b { color: var(--ice); font-size: 1rem; }
.layers { display: flex; gap: 5px; padding: 2px; }
.layers i { width: 8px; height: 8px; border: 1px solid var(--mist); rotate: 45deg; }
.layers .filled { border-color: white; background: white; }

.gust { display: flex; justify-content: end; height: 1rem; margin-block: -0.25rem -0.15rem; }

.in-gust {
  display: flex;
  align-items: center;
  gap: 0.2em;
  border-radius: 0.3em;
  color: var(--wind);
  font-size: 0.75rem;
  font-weight: 700;
  line-height: 1;
  white-space: nowrap;
}

/* This is amber, since red means that the very next piece could snap the span. */
.past-limit { padding-inline: 0.2em; background: var(--lamp); color: #3c2406; }

.bar { display: flex; height: 7px; overflow: hidden; border-radius: 4px; background: #232f55; }
.bar div { flex: none; background: var(--ice); transition: width 0.3s; }
.drag { opacity: 0.45; }

button { height: 2.5rem; min-height: 0; padding: 0; line-height: 1.15; }
button small { color: inherit; font-size: 0.9em; font-weight: 700; }
button .dead-end { color: var(--lamp); }
kbd { border-color: currentColor; background: none; color: inherit; opacity: 0.7; }

@container (width < 13.5rem) {
  .parts, kbd { display: none; }
  .spelled-out { position: absolute; width: 1px; overflow: hidden; clip-path: inset(50%); }
}

@container (width < 7rem) {
  .reading { flex-direction: column; }
  .gust { justify-content: center; }
}

@container (width < 10rem) {
  button { flex-direction: column; gap: 0; font-size: 0.75rem; }
}

@media (height < 30rem) {
  ol { padding-bottom: 0; }
  .gauge { gap: 0.2rem; }
  .gust { height: 0.85rem; margin-block: -0.2rem -0.1rem; }
  button { height: 1.9rem; }
}

/* These are for a zoomed phone, or one with a large font. */
@media (width < 20rem) {
  dl { gap: 0.45rem; }
  dd { font-size: 0.85rem; }
  dt span { position: absolute; width: 1px; overflow: hidden; clip-path: inset(50%); }
  .gauge { padding-inline: 1px; }
  .strain { font-size: 0.7rem; line-height: 1; text-align: center; }
  .strain b { display: block; margin-top: 0.1rem; }
  .in-gust { gap: 0.1em; font-size: min(0.75rem, 4.1vw); }
  button { height: 2.5rem; font-size: min(0.75rem, 4vw); white-space: normal; }
}
