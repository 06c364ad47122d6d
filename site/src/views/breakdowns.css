ol { margin: .75rem 0 0; padding: 0; list-style: none; }

.releases { display: flex; padding-top: 1rem; overflow-x: auto; }

.releases li {
  flex: 1 0 3.25rem;
  display: flex;
  flex-direction: column;
  align-items: center;
  justify-content: end;
  margin: 0;
}

.bar { width: min(70%, 5rem); background: #3f7fc4; border-radius: .25rem .25rem 0 0; }

.release {
  align-self: stretch;
  padding: .25rem;
  text-align: center;
  color: var(--muted-foreground);
  border-top: 1px solid var(--input);
}

.stacks li {
  display: grid;
  grid-template-columns: 6.5rem minmax(0, 1fr);
  align-items: baseline;
  margin: 0;
  padding: .5rem 0;
  border-top: 1px solid var(--border);
}

.frames { display: flex; flex-wrap: wrap; align-items: center; gap: .25rem; }

.frame {
  min-height: 0;
  padding: .125rem .375rem;
  font-size: .78rem;
  color: var(--muted-foreground);
  border-radius: .25rem;
}

.frame:hover { background: var(--accent); }

.reached {
  color: var(--verdict, var(--foreground));
  background: var(--card);
  box-shadow: inset 0 0 0 1px var(--verdict, var(--doubtful));
}

.frame[data-verdict="bystander"] { text-decoration: line-through; }
