.case { display: flex; flex-direction: column; gap: .25rem; min-height: 100%; }
.case > header { display: grid; grid-template-columns: minmax(0, 1fr) auto; gap: .125rem 1.5rem; }

.place {
  display: flex;
  flex-wrap: wrap;
  align-items: center;
  gap: .25rem .5rem;
  color: var(--muted-foreground);
}

hgroup { grid-row: 2; }
h2 { font-size: 1.75rem; font-weight: 500; line-height: 1.25; }
.suspect { font-size: .85em; font-weight: 700; color: var(--primary-text); }

/* It scrolls, so that the tree stays in sight. */
.whole-signature {
  display: block;
  max-height: 4.6lh;
  margin-block: .25rem;
  padding-inline: .5rem;
  overflow-y: auto;
  border: 1px solid var(--border);
  border-radius: .375rem;
}

.figures { grid-area: 1 / 2 / 3; display: flex; gap: 1.5rem; align-self: start; margin: 0; }
dt { color: var(--muted-foreground); }
dd { margin: 0; font-size: 1.5rem; font-weight: 600; font-variant-numeric: tabular-nums; }
.error { display: block; max-width: 14rem; overflow: hidden; text-overflow: ellipsis; }
.more { text-decoration: underline; }

@media (width < 40rem) {
  .case > header { grid-template-columns: minmax(0, 1fr); }
  h2 { font-size: 1.375rem; }
  .figures { grid-area: auto; }
  dd { font-size: 1.125rem; }
}
