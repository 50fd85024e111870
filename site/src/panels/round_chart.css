figure { margin: 0; }
svg { display: block; width: 100%; height: 5rem; overflow: visible; border-bottom: 1px solid var(--plum); }

path { fill: var(--crust); }

figcaption { display: flex; justify-content: space-between; margin-top: 0.2rem; color: var(--muted-foreground); font-size: 0.78rem; }
