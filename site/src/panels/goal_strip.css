.goal-strip {
  position: relative;
  display: flex;
  grid-area: goals;
  justify-content: space-around;
  justify-self: center;
  width: min(28rem, 100% - 1rem);
  margin: 0.25rem 0 0;
  padding: 0.25rem;
  border-radius: 1rem;
  background: var(--panel);
  line-height: 1.2;
  list-style: none;
  white-space: nowrap;
  font-variant-numeric: tabular-nums;
}

li { display: grid; grid-template-columns: auto auto; align-items: center; gap: 0 0.3rem; margin: 0; }
.star { display: flex; grid-row: span 2; }
small { color: var(--muted-foreground); font-size: 0.72rem; }
b { font-size: 0.85rem; }
.met { color: var(--marigold); }
.met :global(svg) { fill: currentColor; }

/* On a phone that's held sideways, they're a list between the top bar and the big button. */
@media (min-width: 35rem) and (max-height: 30rem) {
  .goal-strip { flex-direction: column; width: 15.5rem; margin-top: 6.8rem; padding-inline: 0.7rem; }
  li { grid-template-columns: auto 1fr auto; }
  .star { grid-row: auto; }
}

/* This is just where sides.css shows the goals in full. */
@media (min-width: 70rem) and (min-height: 30.1rem) {
  .goal-strip { display: none; }
}
