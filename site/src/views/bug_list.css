.bugs { flex: 0 1 auto; min-height: 0; }
.bugs :global(:is(th, td)) { padding-inline: .25rem; }

/* The names get all the room that the figures don't need. */
.bugs :global(th:nth-child(2)) { width: 100%; }

.bug { display: flex; align-items: center; gap: .5rem; text-align: start; }
.has-notes { display: flex; color: var(--warning); }

@media (width < 40rem) {
  /* A phone has no room for the number of reports. */
  .bugs :global(:is(th, td):nth-child(4)) { display: none; }
}
.pages { flex: none; margin: 0; padding: 0 0 .5rem; }
