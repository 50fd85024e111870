.stars { display: inline-flex; gap: 0.1em; }
.stars :global(svg) { width: 1em; height: 1em; }
.won { color: var(--marigold); fill: currentColor; }
.unwon { color: #8a6f9e; }
