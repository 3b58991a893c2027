.toolbar { display: flex; margin-inline-start: auto; }
.toolbar button { padding-inline: 0.6rem; }

@media (width < 24rem) {
  .toolbar button { width: 2rem; min-width: 0; padding-inline: 0; }
}

@media (width < 22.5rem) {
  .toolbar button { width: 1.6rem; }
}

ol { display: grid; gap: 0.5rem; margin: 0; padding-inline-start: 1.25rem; }
li { margin: 0; }
b { color: var(--lamp); }
