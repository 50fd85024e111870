.help { width: min(48rem, 100% - 1rem); max-width: none; }
header { display: flex; justify-content: space-between; align-items: center; }
h2 { margin: 0; font-size: 1.6rem; }
ul { display: grid; gap: 0.5rem; padding: 0; list-style: none; }
li { margin: 0; }
.ware { margin-left: 1.2rem; }
.green { color: var(--mint); }
.amber { color: var(--marigold); }
.pink { color: #ff8fb5; }
.cast { grid-template-columns: repeat(auto-fill, minmax(13.5rem, 1fr)); }
.cast li { display: flex; align-items: center; gap: 0.6rem; padding: 0.5rem; border-radius: var(--radius); background: #4a2f61; }
.cast svg { flex: none; width: 3.6rem; }
.cast span { display: block; font-size: 0.82rem; line-height: 1.35; }
