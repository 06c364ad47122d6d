.verdicts {
  display: grid;
  grid-template-columns: repeat(3, minmax(0, 1fr)) min-content;
  gap: .5rem;
  position: sticky;
  bottom: 0;
  margin: auto calc(-1 * var(--gutter)) 0;
  padding: .625rem var(--gutter);
  background: var(--paper);
  border-top: 1px solid var(--border);
}

.verdict { padding: .625rem .875rem .5rem; background: var(--card); }
strong { font-size: 1.0625rem; }

.parts {
  display: flex;
  gap: 2px;
  height: .375rem;
  margin-top: .375rem;
  overflow: hidden;
  border-radius: 1rem;
}

.parts > span { flex-basis: 0; min-width: 1px; background: var(--limb, var(--verdict)); }

.summary {
  overflow: hidden;
  text-overflow: ellipsis;
  white-space: nowrap;
  color: var(--foreground);
}

kbd { margin-left: auto; font-weight: 400; }

.meaning { font-size: .8125rem; }

.family {
  flex-direction: column;
  height: auto;
  padding: .5rem .375rem;
  white-space: normal;
  border: 1px dashed var(--input);
  border-radius: .625rem;
}

.family span { width: 4em; }
.family kbd { margin: 0; }

/* Where the bench is narrow, a fourth column would crush the verdicts. */
@media (width < 46rem), (60rem <= width < 74rem) {
  .verdicts { grid-template-columns: repeat(3, minmax(0, 1fr)); }
  .family { grid-column: 1 / -1; flex-direction: row; padding: .25rem; }
  .family span { width: auto; }
}

@media (width < 40rem) {
  .verdicts { gap: .375rem; }
  .verdict { padding: .5rem; }
  .summary { max-height: 2lh; white-space: normal; }
  strong { min-height: 2lh; font-size: .875rem; line-height: 1.1; }
  strong :global(svg), kbd, .meaning { display: none; }
}
