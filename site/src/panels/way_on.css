.way-on { display: flex; flex-wrap: wrap; gap: 0.5rem; }
.way-on :global(button) { flex: auto; min-height: 2.75rem; }
.too-late { margin: 0; color: var(--chili); font-size: 0.92rem; }
