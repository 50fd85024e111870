.question { width: min(22rem, 100% - 2rem); }
h2 { font-size: 1.5rem; }
.buttons { display: flex; flex-wrap: wrap; gap: 0.5rem; width: 100%; }
.buttons :global(button) { flex: auto; min-height: 2.75rem; white-space: normal; }
