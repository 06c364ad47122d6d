.verdict-button {
  display: flex;
  flex-direction: column;
  align-items: stretch;
  justify-content: start;
  gap: .125rem;
  text-align: start;
  border: 1px solid color-mix(in srgb, var(--verdict) 45%, transparent);
  border-radius: .625rem;
}

.verdict-button:hover:enabled, .verdict-button[aria-pressed="true"] {
  background: color-mix(in srgb, var(--verdict) 9%, var(--card));
  border-color: var(--verdict);
}

.verdict-button[aria-pressed="true"] { box-shadow: inset 0 0 0 1px var(--verdict); }
.verdict-button :global(strong) { display: flex; align-items: center; gap: .4rem; color: var(--verdict); }
