.ledger :global(td) { white-space: normal; }

/* Up to this width the table draws each bill as a card, which is cut down here to two lines. */
@media (max-width: 48rem) {
  .ledger :global(tbody tr) { display: grid; grid-template-columns: repeat(4, minmax(0, 1fr)); column-gap: 0; }
  .ledger :global(tbody tr > *) { display: flex; grid-row: 2; align-items: baseline; gap: 0.35rem; padding-inline: 0; }
  .ledger :global(tbody tr > ::before) { width: auto; margin: 0; }
  .ledger :global(tbody tr > :first-child) { grid-area: 1 / 1; }
  .ledger :global(tbody tr > :last-child) { grid-area: 1 / 2 / 2 / 5; }
}
