.hook { gap: 0.3rem; height: auto; min-height: 0; padding: 0; }
.hook[aria-disabled="true"] { opacity: 0.5; pointer-events: auto; }
.hook :global(svg) { width: 1.5rem; height: 1.5rem; }

.tile, .vacant { min-width: 3.6em; margin: 0; font-size: 0.95rem; line-height: 1.2; }
.vacant { color: var(--mist); }
.stranded .tile { background: #aab6cb; color: #131a2c; }
.no-fit { color: var(--lamp); font-size: 0.75rem; font-weight: 700; line-height: 1.5rem; }
kbd { border-color: currentColor; background: none; color: inherit; opacity: 0.7; }

@media (width < 60rem), (height < 30rem) {
  .hook { flex-direction: column; gap: 0.1rem; }
  .tile, .vacant { font-size: 0.8rem; }
  kbd { display: none; }
}
