hgroup, p, h1 { margin: 0; }
h1 { font-size: 1.9rem; font-weight: 700; line-height: 1.05; color: var(--cream); }
h1 em { color: var(--marigold); }
hgroup p { margin-top: 0.3rem; color: var(--muted-foreground); font-size: 0.9rem; }
.catch { display: none; }

.basics { display: grid; grid-template-columns: repeat(3, 1fr); margin: 0; padding: 0; list-style: none; }
.basics li { margin: 0; font-size: 0.85rem; text-align: center; }
.basics li + li { border-left: 1px solid var(--plum); }
.basics b { display: block; color: var(--mint); font-size: 1.1rem; line-height: 1.2; }

fieldset { display: grid; gap: 0.35rem; margin: 0; padding: 0; border: 0; }

.choice {
  display: grid;
  grid-template-columns: auto 1fr auto;
  align-items: center;
  gap: 0 0.7rem;
  margin: 0;
  padding: 0.3rem 0.8rem;
  border: 2px solid var(--border);
  border-radius: var(--radius);
  line-height: 1.3;
  cursor: pointer;
}

.choice:has(:checked) { border-color: var(--marigold); background: rgb(255 182 39 / 0.1); }
.choice input { grid-area: 1 / 1 / 3; margin: 0; }
.choice strong { grid-area: 1 / 2; }
.choice small { grid-area: 2 / 2 / 3 / 4; color: var(--muted-foreground); }

.menu > :global(.week-offer) { padding-top: 0.5rem; border: solid var(--plum); border-width: 1px 0 0; }

@media (min-width: 44rem) and (min-height: 42rem) {
  .catch { display: block; font-size: 0.95rem; }
}

@media (min-width: 44rem) and (min-height: 49rem) {
  .menu { gap: 1rem; padding: 1.8rem; }
  h1 { font-size: 2.2rem; }
  h1 em { display: block; font-size: 3.9rem; }
  hgroup p { margin-top: 0.6rem; font-size: 1rem; }
  .choice { padding-block: 0.5rem; }
}

/* These keep the whole menu in view in a short window, such as a phone that's held sideways. */
@media (max-height: 35rem) {
  .menu { gap: 0.35rem; padding-block: 0.5rem; }
  hgroup p { display: none; }
}

@media (min-width: 35rem) and (max-height: 30rem) {
  .menu { grid-template-columns: minmax(0, 1fr) 13.5rem; column-gap: 1rem; }
  .menu > :global(*) { grid-column: 1; }
  .menu > hgroup, .menu > .basics { grid-column: 1 / -1; }
  .menu > :global(.week-offer) { grid-area: 3 / 2 / 6; padding: 0 0 0 1rem; border-width: 0 0 0 1px; }
}
