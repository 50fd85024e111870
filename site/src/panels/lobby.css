/* :where lets menu.css and shop.css override these, whichever sheet comes first. */
:where(.lobby) {
  position: absolute;
  inset: auto 0 0;
  display: grid;
  gap: 0.7rem;
  max-height: 100%;
  overflow: auto;
  padding: 1rem;
  border-radius: 1.4rem 1.4rem 0 0;
  background: var(--background);
}

@media (min-width: 44rem) {
  :where(.lobby) {
    inset: 50% auto auto var(--menu-inset);
    width: var(--menu-width);
    padding: 1.5rem;
    border-radius: 1.4rem;
    translate: 0 -50%;
  }
}

.actions { display: flex; gap: 0.5rem; }
.actions :global(button) { min-height: 2.9rem; }
.actions .primary { flex: 1; font-size: 1.05rem; font-weight: 700; }
