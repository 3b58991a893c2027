.total strong { color: var(--lamp); font-size: 2.75rem; line-height: 1; }

.shed { display: flex; flex-wrap: wrap; gap: 0.5rem 0.9rem; padding: 0; list-style: none; }
.shed li { margin: 0; white-space: nowrap; }
