.masthead {
  display: flex;
  flex-wrap: wrap;
  align-items: center;
  gap: .5rem 1.25rem;
  padding: .625rem var(--gutter);
}

h1 { display: flex; align-items: center; gap: .5rem; font-size: 1.375rem; }
h1 :global(svg) { color: var(--primary-text); }
.count-from { white-space: nowrap; }
.chosen-release { max-width: 9rem; overflow: hidden; text-overflow: ellipsis; }
.tools { display: flex; gap: .125rem; margin-left: auto; }

@media (width < 60rem) {
  h1 { font-size: 1.125rem; }
  .masthead { gap: .375rem .5rem; }
  .segmented, .count-from, .totals { order: 1; }
  .totals { flex: 1 1 7rem; font-size: .8125rem; line-height: 1.25; }
}

@media (width < 40rem) {
  h1 :global(svg) { display: none; }
  .tools :global(button) { width: 2.25rem; min-width: 0; padding-inline: 0; }
}
