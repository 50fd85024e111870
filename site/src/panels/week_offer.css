.week-offer { display: flex; flex-wrap: wrap; align-items: baseline; align-content: center; justify-content: space-between; gap: 0.3rem 0.5rem; }
h2 { margin: 0; font-size: 1.05rem; }
small { color: var(--muted-foreground); }
.carry-on { background: var(--mint); color: var(--ink); font-weight: 700; }
