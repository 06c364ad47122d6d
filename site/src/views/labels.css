.mark {
  flex: none;
  display: inline-block;
  width: .7rem;
  height: .7rem;
  border-radius: 50%;
  background: var(--status);
}

.mark[data-status="doubtful"] { background: none; border: 2px solid var(--status); }
.mark[data-status="unblamed"] { height: .2rem; border-radius: 0; }
.group-name.code { font-size: .92em; }

/* A link's underline doesn't reach into an inline block, so it has to be handed down. */
.group-name { text-decoration: inherit; }

/* A name wraps between its functions before it wraps inside one. */
.part { display: inline-block; text-decoration: inherit; }

.family-name {
  padding: 0 .125rem;
  font-size: .92em;
  white-space: break-spaces;
  background: var(--accent);
  border: 1px dashed var(--input);
  border-radius: .25rem;
}
