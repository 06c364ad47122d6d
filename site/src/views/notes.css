.group-notes {
  grid-area: notes;
  display: flex;
  flex-direction: column;
  gap: .5rem;
  padding: .75rem 1rem;
  overflow-y: auto;
  background: var(--background);
  border-top: 1px solid var(--border);
}

h3 { flex: none; font-family: inherit; font-size: .875rem; }

/* An inline block would count as one line, however many it has. */
h3 :global(.part) { display: inline; }

ul, .cards {
  display: grid;
  align-content: start;
  gap: .5rem;
  min-height: 0;
  margin: 0;
  padding: 0;
  overflow-y: auto;
  outline: none;
}

.cards { max-height: 24dvh; }

/* Without more room, the notes that were unfolded could all be out of sight. */
.cards:has(.others) { max-height: 44dvh; }

.cards ul { min-height: auto; overflow: visible; }

.fold {
  display: flex;
  align-items: center;
  justify-self: start;
  gap: .25rem;
  padding: .125rem .25rem;
  font-size: .8125rem;
  color: var(--muted-foreground);
  outline-offset: -2px;
}

form { display: flex; flex-direction: row; align-items: end; gap: .5rem; max-width: none; }
textarea { flex: 1; min-width: 0; min-height: 0; max-height: min(8rem, 12dvh); resize: none; }

.note {
  display: grid;
  grid-template-columns: minmax(0, 1fr) auto;
  margin: 0;
  padding: .375rem .25rem .5rem .75rem;
  background: var(--warning-soft);
  border-radius: .375rem;
}

.others .note { background: none; border: 1px dashed var(--input); }
.text { align-self: center; white-space: pre-wrap; overflow-wrap: anywhere; }
small { grid-column: 1 / -1; color: var(--muted-foreground); }

.owners {
  display: flex;
  flex-wrap: wrap;
  align-items: baseline;
  gap: .375rem .75rem;
  margin-top: .25rem;
}

.owners .link { max-width: 100%; text-align: start; white-space: normal; }
