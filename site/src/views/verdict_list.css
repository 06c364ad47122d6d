.rulings { flex: 0 1 auto; min-height: 0; }
.code { font-size: .92em; }
[data-verdict] { color: var(--verdict); }
.pages { flex: none; margin: 0; padding: 0 0 .5rem; }
.finder { display: flex; gap: .5rem; }
.finder > :global(:first-child) { flex: 1; min-width: 0; }
small { display: block; }

/* Two tables scroll as one list. The padding is room for their rows, which reach past the edge. */
.tables {
  display: flex;
  flex-direction: column;
  gap: .5rem;
  min-height: 0;
  margin-inline: -.75rem;
  padding-inline: .75rem;
  overflow-y: auto;
}

.tables:has(.families) .rulings { flex: none; }

/* The names get the room that the verdicts don't need, which lines up the two tables. */
.rulings :global(th:last-child) { width: 11.5rem; }
