.pause { width: min(21rem, 100% - 2rem); text-align: center; }
h2 { font-size: 1.7rem; }
.actions { display: grid; gap: 0.5rem; }
.actions :global(button) { min-height: 2.75rem; }
