.summary {
  --more-height: 2rem;
  position: absolute;
  inset: 50% auto auto 50%;
  display: grid;
  grid-template: max-content max-content / minmax(0, 1fr);
  align-items: start;
  gap: 1.5rem 2.2rem;
  width: min(32rem, 100% - 1rem);
  max-height: calc(100% - 1rem);
  overflow: auto;
  padding: clamp(1rem, 3vw, 2rem);
  padding-bottom: 0;
  scroll-padding-bottom: var(--more-height);
  border-radius: 1.4rem;
  background: var(--background);
  translate: -50% -50%;
  animation: appear 0.5s ease-out;
}

.result { display: grid; grid-area: 1 / 1; gap: 1rem; }
header { font-size: 2.4rem; line-height: 1; text-align: center; }
header p { margin: 0; color: var(--muted-foreground); font-size: 0.95rem; }
h1 { margin: 0.4rem 0 0.6rem; font-size: 1.9rem; font-weight: 700; outline: none; }

.sums { display: grid; grid-template-columns: repeat(3, 1fr); gap: 0; margin: 0; text-align: center; }
.sums dt { color: var(--muted-foreground); font-size: 0.82rem; font-weight: 400; }
.sums dd { margin: 0; font-size: 1.5rem; font-weight: 700; }
.total dd { color: var(--marigold); }

.goal-list { display: grid; gap: 0.3rem; margin: 0; padding: 0; list-style: none; }
.goal-list li { display: flex; align-items: center; gap: 0.5rem; margin: 0; color: var(--muted-foreground); }
.goal-list li.met { color: var(--mint); }
.goal-list b { margin-left: auto; }
.lesson { margin: 0; padding: 0.6rem 0.8rem; border-radius: var(--radius); background: var(--muted); font-size: 0.92rem; }
.actions { display: grid; grid-template-columns: 1fr 1fr; gap: 0.5rem; }
.actions :global(button) { min-height: 2.75rem; }

/* The note sticks to the bottom edge until the last bill is in view, and then slides under the lid. */
.summary :global(.ledger) { grid-area: 2 / 1; margin-bottom: var(--more-height); isolation: isolate; }
.more, .lid { position: relative; grid-area: 1 / 1 / 3; align-self: end; height: var(--more-height); }
.lid { background: var(--background); box-shadow: 0 0 0 1px var(--background); }

.more {
  position: sticky;
  bottom: 0;
  display: flex;
  align-items: center;
  justify-content: center;
  gap: 0.4rem;
  margin: 0 0.5rem;
  border-radius: var(--radius) var(--radius) 0 0;
  background: var(--cream);
  color: var(--ink);
  font-weight: 700;
}

/* Here the bills are in a table, and no longer on cards. */
@media (width > 48rem) {
  .summary { width: 36rem; }
}

@media (min-width: 62rem) {
  .summary { grid-template: max-content 1fr / 23rem minmax(0, 1fr); row-gap: 0; width: 60rem; }
  .result { grid-row: 1 / 3; padding-bottom: 2rem; }
  .summary :global(.ledger), .more, .lid { grid-area: 1 / 2; }
}

/* A week's summary tightens in a short window, to keep its box and its buttons in view. */
@media (height < 40rem) {
  .of-week { padding-top: 0.7rem; }
  .of-week .result { gap: 0.5rem; }
  .of-week header { display: grid; grid-template-columns: 1fr auto; align-items: center; font-size: 1.5rem; text-align: left; }
  .of-week header p { grid-column: 1 / -1; }
  .of-week h1 { margin: 0; font-size: 1.4rem; }
  .of-week :global(.cash-box) { padding-block: 0.3rem; line-height: 1.3; }
}

/* On a phone that's held sideways, the shells and the tips go below the buttons. */
@media (height < 30rem) {
  .of-week header, .of-week :global(:is(.cash-box, .way-on, .too-late)) { order: -1; }
}

@keyframes appear { from { opacity: 0; } }
