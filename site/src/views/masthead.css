.masthead { display: flex; flex-wrap: wrap; align-items: center; gap: .5rem 1.25rem; padding: .625rem 1rem .625rem 1.5rem; }
h1 { display: flex; align-items: center; gap: .5rem; font-size: 1.375rem; }
h1 :global(svg) { color: var(--primary-text); }
.tools { display: flex; gap: .125rem; margin-left: auto; }
