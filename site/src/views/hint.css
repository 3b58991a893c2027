.hint-slot {
  position: relative;
  width: max-content;
  height: 2em;
  font-size: clamp(0.75rem, 1.3cqw, 1.2rem);
  line-height: 1.4;
}

.hint {
  margin: 0;
  padding: 0.2em 0.8em;
  border: 1px solid;
  border-radius: 1em;
  background: rgb(11 17 38 / 0.88);
  color: var(--mist);
  font-weight: 700;
  white-space: nowrap;
}

.good { color: #8ff0b8; }
.doubtful { color: var(--lamp); }
.bad { color: #ff8a76; }
