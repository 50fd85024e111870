.targets { font-size: 0.85rem; line-height: 1.35; text-align: center; }
.targets ul { display: flex; flex-wrap: wrap; justify-content: center; gap: 0 0.7rem; margin: 0; padding: 0; list-style: none; }
.targets li { display: flex; align-items: center; gap: 0.2rem; margin: 0; font-weight: 700; }
.targets :global(svg) { color: var(--marigold); }
.targets p { margin: 0; color: var(--muted-foreground); }
