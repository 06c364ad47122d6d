.decider {
  display: block;
  max-width: 18rem;
  padding: 0 .5rem .375rem;
  font-family: var(--font-sans);
  color: var(--muted-foreground);
}
