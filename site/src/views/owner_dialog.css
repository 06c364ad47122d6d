/* It hangs from the top, so that the search stays put while the list grows and shrinks. */
.owner-dialog {
  display: flex;
  flex-direction: column;
  gap: .5rem;
  width: 48rem;
  max-height: 90dvh;
  margin-top: 5dvh;
}

.owner-dialog > :global(*) { margin-block: 0; }
header { display: flex; align-items: center; justify-content: space-between; }
h2 { font-size: 1.5rem; }
p { flex: none; overflow-wrap: anywhere; }

/* The list needs all of a phone's width. */
@media (width < 40rem) { .owner-dialog { max-width: 100%; padding: .75rem; } }
