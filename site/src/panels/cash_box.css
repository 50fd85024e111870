.cash-box { display: grid; gap: 0.4rem; padding: 0.6rem 0.8rem; border: 2px solid var(--border); border-radius: var(--radius); }
dl { display: block; margin: 0; font-variant-numeric: tabular-nums; }
dl div { display: flex; justify-content: space-between; }
dt { color: var(--muted-foreground); font-size: inherit; font-weight: 400; }
dd { margin: 0; font-weight: 700; }
.total { margin-top: 0.2rem; padding-top: 0.2rem; border-top: 1px solid var(--plum); }
.total dd { color: var(--marigold); }
p { margin: 0; color: var(--chili); font-weight: 700; }
.finished { color: var(--mint); }
