.foot {
  position: absolute;
  inset: auto 0 0;
  display: flex;
  justify-content: center;
  pointer-events: none;
}

.outlook {
  display: flex;
  align-items: center;
  gap: 0.4em;
  margin: 0;
  padding: 0.15em 0.8em;
  border-radius: 1em;
  background: rgb(11 17 38 / 0.88);
  color: var(--wind);
  font-size: min(clamp(0.8rem, 1.4cqw, 1.1rem), 4.4cqw);
  font-weight: 700;
  line-height: 1.2;
  white-space: nowrap;
}

@media (height < 30rem) {
  .outlook { padding-block: 0; }
}
