.side-panel {
  --width: 15.5rem;
  position: absolute;
  top: 36%;
  display: none;
  width: var(--width);
  max-height: 62%;
  overflow: hidden;
  padding: 0.9rem;
  border-radius: 1rem;
  background: rgb(32 16 44 / 0.6);
  font-size: 0.9rem;
  pointer-events: none;
}

@media (min-width: 70rem) and (min-height: 30.1rem) {
  .side-panel { display: block; }
}

/* The scene is about as wide as the window is high, less the bars above and below it. */
.goals { left: max(1rem, 50% - 48vh - var(--width)); }
.bills { right: max(1rem, 50% - 48vh - var(--width)); }

h2 { margin: 0 0 0.6rem; font-size: 1.15rem; }
p { margin: 0; color: var(--muted-foreground); }
ul { display: grid; gap: 0.5rem; margin: 0; padding: 0; list-style: none; }
li { margin: 0; font-variant-numeric: tabular-nums; }

.goals li { display: grid; grid-template-columns: auto 1fr auto; align-items: center; gap: 0.25rem 0.5rem; }
.goals progress { grid-column: 2 / -1; width: 100%; height: 4px; }
.met :global(svg) { color: var(--marigold); fill: currentColor; }

.slip {
  display: grid;
  grid-template-columns: 1fr auto;
  padding: 0.35rem 0.6rem;
  border-left: 5px solid #4f9a38;
  border-radius: 0.3rem;
  background: var(--cream);
  color: var(--ink);
  line-height: 1.3;
  animation: slip-in 0.3s ease-out;
}

.slip > :nth-child(even) { text-align: right; }
.slip small { color: #6b5476; }
.farewell-unimpressed { border-color: #a696b3; }
.farewell-fed_up { border-color: #e5484d; }

@keyframes slip-in { from { opacity: 0; translate: -1.5rem 0; } }
