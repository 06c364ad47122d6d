.bugs { flex: 0 1 auto; min-height: 0; }
.bug { display: flex; align-items: center; gap: .5rem; }
.bugs :global(:is(th, td)) { padding-inline: .375rem; }
.has-notes { display: flex; color: var(--warning); }
