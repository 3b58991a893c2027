/* It keeps its place when it's empty, so that the picture doesn't jump. */
.outlook-slot {
  display: flex;
  justify-content: center;
  height: 1.5em;
  margin-top: auto;
  font-size: min(clamp(0.8rem, 1.4cqw, 1.1rem), 4.4cqw);
}

.outlook {
  display: flex;
  align-items: center;
  gap: 0.4em;
  margin: 0;
  padding: 0 0.8em;
  border-radius: 1em;
  background: rgb(11 17 38 / 0.88);
  color: var(--wind);
  font-weight: 700;
  line-height: 1.2;
  white-space: nowrap;
}

@media (height < 30rem) {
  .outlook-slot { height: 1.2em; }
}
