.total strong { color: var(--lamp); font-size: 2.75rem; line-height: 1; }

.shed { display: flex; flex-wrap: wrap; gap: 0.5rem 0.9rem; padding: 0; list-style: none; }
.shed li { margin: 0; white-space: nowrap; }

.tile {
  margin-inline-end: 1px;
  padding: 0.15em 0.25em;
  border-radius: 0.25em;
  font: 700 0.85rem ui-monospace, "SF Mono", Menlo, Consolas, monospace;
}

.tile-root { background: #f9cb7a; color: #3c2406; }
.tile-prefix { background: #b0ecf8; color: #06364a; }
.tile-suffix { background: #d6cefc; color: #261a63; }
