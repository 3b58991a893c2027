/* In a low window it moves up, to leave room for the forecast. */
.track { position: absolute; top: min(78%, 100% - 2.5rem); pointer-events: none; }

.hint {
  margin: 0;
  padding: 0.2em 0.8em;
  border: 1px solid;
  border-radius: 1em;
  background: rgb(11 17 38 / 0.88);
  color: var(--mist);
  font-size: clamp(0.75rem, 1.3cqw, 1.2rem);
  font-weight: 700;
  white-space: nowrap;
}

.good { color: #8ff0b8; }
.doubtful { color: var(--lamp); }
.bad { color: #ff8a76; }
