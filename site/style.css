@import "stet/look";

@palette { color: #ffb627 }

:root {
  --marigold: #ffb627;
  --mint: #8fdc7a;
  --chili: #ff7a66;
  --cream: #fff3dc;
  --ink: #2a1433;
  --plum: #56406b;
  --crust: #e9a83f;
  --panel: rgb(32 16 44 / 0.88);
  --bar-height: 4rem;
  --menu-width: 25rem;
  --menu-inset: max(1rem, 50vw - 37rem);
  --radius: 0.8rem;
  --font-heading: "Iowan Old Style", "Palatino Linotype", Palatino, Georgia, serif;
}

/* In a short window, the menu and the shop have two columns. */
@media (max-height: 30rem) {
  :root { --menu-width: 38rem; }
}

/* The look's own parts, such as dialogs, buttons and the table, take the street's colors. */
:root.dark {
  --background: #26132f;
  --popover: #26132f;
  --foreground: #fff3dc;
  --secondary: #45305a;
  --muted: #38214b;
  --accent: #45305a;
  --muted-foreground: #d3bfe3;
  --border: #45305a;
}

body { margin: 0; background: var(--ink); }

.street {
  position: fixed;
  inset: 0;
  overflow: clip;
  background: var(--ink);
  color: var(--cream);
}

/* A row of choices that share its width, and wrap if they must. */
.buttons { display: flex; flex-wrap: wrap; gap: 0.5rem; width: 100%; }
.buttons button { flex: auto; min-height: 2.75rem; white-space: normal; }

@media (prefers-reduced-motion: reduce) {
  *, ::before, ::after { animation: none !important; transition: none !important; }
}
