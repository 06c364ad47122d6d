.ledger {
  grid-area: ledger;
  display: flex;
  flex-direction: column;
  min-height: 0;
  padding: .25rem 1rem 0;
  background: var(--background);
}

.listing {
  flex: 1;
  display: flex;
  flex-direction: column;
  gap: .5rem;
  min-height: 0;
  padding: .75rem 0 0;
}
