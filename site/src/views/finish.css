.finish { display: grid; gap: 1.25rem; padding: .5rem 0 1.5rem; }
h2 { font-size: 2rem; font-weight: 500; }
h3 { font-size: 1.125rem; }

ul {
  display: grid;
  grid-template-columns: repeat(auto-fill, minmax(min(21rem, 100%), 1fr));
  gap: .375rem;
  margin: .75rem 0 0;
  padding: 0;
}

li {
  display: grid;
  grid-template-columns: auto minmax(0, 1fr);
  align-content: start;
  gap: 0 .5rem;
  margin: 0;
  padding: .375rem .625rem;
  background: var(--success-soft);
  border-radius: .375rem;
}

li > :global(svg) { margin-top: .15rem; color: var(--success); }
.missed { background: var(--warning-soft); }
.missed > :global(svg) { color: var(--warning); }
small { grid-column: 2; color: var(--muted-foreground); }
.link { color: inherit; text-align: start; }
