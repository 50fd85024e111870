.question { width: min(22rem, 100% - 2rem); }
h2 { font-size: 1.5rem; }
