/* The title fills the sky, above the wire. */
hgroup {
  position: absolute;
  inset: 9% 1rem 54%;
  display: grid;
  place-content: center;
  justify-items: center;
  gap: 2cqh;
  text-align: center;
  pointer-events: none;
}

h1 {
  background: linear-gradient(#fff 35%, #8fdcf7);
  background-clip: text;
  color: transparent;
  font: 700 min(11cqw, 13cqh) / 1.1 var(--font-heading);
  letter-spacing: -0.02em;
}

p {
  max-width: 44em;
  color: #e3e6fa;
  font-size: max(0.75rem, min(3.9cqw, 2.8cqh));
  text-wrap: balance;
}

p strong { color: var(--lamp); }

.weather-choice {
  display: grid;
  grid-template-columns: repeat(3, minmax(0, 17rem));
  justify-content: center;
  gap: min(1rem, 2vw);
  padding: 0.5rem 2% 1rem;
}

button {
  display: grid;
  place-content: center;
  gap: 0.15rem;
  height: auto;
  padding: 0.25rem;
  line-height: 1.2;
  white-space: normal;
}

button strong { font-size: clamp(0.95rem, 2vw, 1.2rem); }
button small { color: inherit; font-weight: 400; }
button .best { font-weight: 700; }

@media (height < 30rem) {
  .weather-choice { padding-block: 0.2rem; }
}

/* In a small upright window, the title starts below the toolbar. */
@media (width < 30rem) and (height < 36rem) {
  hgroup { inset: 3.25rem 0.25rem 54%; align-content: start; gap: 0.5cqh; }
  p { line-height: 1.2; }
}

@media (width < 20rem) {
  button small { font-size: 0.7rem; }
}
