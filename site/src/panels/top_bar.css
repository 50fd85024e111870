.top-bar {
  position: absolute;
  inset: 0.5rem 0.5rem auto;
  display: flex;
  justify-content: center;
  align-items: center;
  gap: 0.5rem;
  pointer-events: none;
}

button {
  flex: none;
  width: 2.75rem;
  height: 2.75rem;
  border: 0;
  border-radius: 50%;
  background: var(--panel);
  color: var(--cream);
  pointer-events: auto;
}

dl {
  display: grid;
  grid-template-columns: 1fr 1.2fr 1fr;
  flex: 0 1 28rem;
  gap: 0;
  margin: 0;
  padding: 0.35rem 0.5rem;
  border-radius: 1rem;
  background: var(--panel);
  text-align: center;
  white-space: nowrap;
  font-variant-numeric: tabular-nums;
}

dt { color: var(--muted-foreground); font-size: 0.72rem; font-weight: 400; line-height: 1.2; }
dd { margin: 0; font-size: clamp(1rem, 4.4vw, 1.4rem); font-weight: 700; line-height: 1.2; }
.sands { width: 75%; height: 3px; margin: 1px auto 0; border-radius: 2px; background: var(--plum); }
.sands span { display: block; height: 100%; border-radius: inherit; background: var(--marigold); }
.round dd { display: flex; justify-content: center; align-items: center; gap: 0.4rem; }
.length { color: var(--marigold); animation: count 0.2s ease-out; }

.rate {
  padding: 0.1rem 0.45rem;
  border-radius: 1rem;
  background: var(--mint);
  color: var(--ink);
  font-size: 0.75rem;
}

@media (min-width: 35rem) and (max-height: 30rem) {
  .top-bar { left: auto; flex-wrap: wrap; width: 15.5rem; }
  dl { order: -1; flex-basis: 100%; padding-inline: 0.1rem; }
  dd { font-size: 1rem; }
}

@keyframes count { from { scale: 1.5; } }
