.shop { grid-template-columns: minmax(0, 1fr); }

hgroup, p, h1 { margin: 0; }
hgroup p { color: var(--muted-foreground); font-size: 0.85rem; overflow-wrap: anywhere; }
h1 { font-size: 1.7rem; font-weight: 700; line-height: 1.1; outline: none; }

.tonight { display: flex; align-items: end; justify-content: space-between; gap: 0.5rem; }
.money { display: flex; flex: none; gap: 0.9rem; margin: 0; text-align: right; }
.money dt { color: var(--muted-foreground); font-size: 0.85rem; font-weight: 400; }
.money dd { margin: 0; font-size: 1.35rem; font-weight: 700; line-height: 1.35; }
.box { color: var(--marigold); }
.second-try { color: var(--muted-foreground); font-size: 0.85rem; line-height: 1.35; }

.people { display: block; margin: 0; font-size: 0.85rem; line-height: 1.35; }
.people dt { color: inherit; font-size: inherit; font-weight: 700; }
.people dd { margin: 0; }
.people dd + dt { margin-top: 0.4rem; }
.people small { color: var(--muted-foreground); font-size: 0.8rem; font-weight: 400; }

.wares { display: grid; gap: 0.35rem; margin: 0; padding: 0; list-style: none; }

.wares li {
  display: grid;
  grid-template-columns: minmax(0, 1fr) 6rem;
  align-items: center;
  gap: 0 0.5rem;
  margin: 0;
  padding: 0.2rem 0.25rem 0.2rem 0.8rem;
  border: 2px solid var(--border);
  border-radius: var(--radius);
  line-height: 1.3;
}

.wares small { grid-row: 2; color: var(--muted-foreground); }
.wares button { grid-area: 1 / 2 / 3; min-height: 2.75rem; padding-inline: 0; font-weight: 700; }
.wares [aria-disabled=false] { background: var(--mint); color: var(--ink); }
.wares .bought { border-color: var(--mint); }
.bought button { background: none; color: var(--mint); opacity: 1; }

@media (max-height: 40rem) {
  .shop { gap: 0.5rem; padding-block: 0.7rem; }
}

@media (max-height: 32rem) {
  .shop { gap: 0.3rem; padding: 0.4rem 1rem; }
}

/* This is the shortest window that has one column. */
@media (30rem < height <= 32rem) {
  .wares { gap: 0.2rem; }
  .wares li { padding-block: 0.05rem; padding-right: 0.05rem; }
}

/* On a phone that's held sideways, what's for sale is beside the people. */
@media (min-width: 35rem) and (max-height: 30rem) {
  .shop { grid-template-columns: minmax(0, 1fr) 19rem; column-gap: 1rem; }
  .tonight, .second-try, .shop > :global(:is(.targets, .actions)) { grid-column: 1 / -1; }

  /* There's no height to spare, so this goes between the evening's name and the money. */
  .tonight, .second-try { grid-row: 1; }
  .second-try { place-self: end center; margin-bottom: 0.3rem; }
}
