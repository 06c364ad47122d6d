/* It hangs from the top, so that the field stays put while the list grows and shrinks. */
.family-dialog {
  display: flex;
  flex-direction: column;
  gap: .75rem;
  width: 42rem;
  max-height: 90dvh;
  margin-top: 5dvh;
}

.family-dialog > * { flex: none; margin: 0; }
header { display: flex; align-items: center; justify-content: space-between; }
h2 { font-size: 1.5rem; }
label, input { max-width: none; }
.choices { display: grid; grid-template-columns: repeat(3, minmax(0, 1fr)); gap: .5rem; }

.choice {
  display: flex;
  flex-direction: column;
  align-items: stretch;
  justify-content: start;
  gap: .125rem;
  padding: .5rem .75rem;
  text-align: start;
  border: 1px solid color-mix(in srgb, var(--verdict) 45%, transparent);
  border-radius: .625rem;
}

.choice:hover:enabled, .choice[aria-pressed="true"] {
  background: color-mix(in srgb, var(--verdict) 9%, var(--card));
  border-color: var(--verdict);
}

.choice[aria-pressed="true"] { box-shadow: inset 0 0 0 1px var(--verdict); }
strong { display: flex; align-items: center; gap: .4rem; color: var(--verdict); }
.outcome { min-height: 2lh; color: var(--foreground); }
.outcome span { display: block; }

.family-dialog > .members { flex: 0 1 auto; min-height: 6rem; }
.members .code { font-size: .92em; white-space: break-spaces; }
.pages { padding: 0; }

@media (width < 40rem) {
  .family-dialog { max-height: calc(100dvh - 1rem); margin-top: .5rem; padding: 1rem; }
  .choices { grid-template-columns: minmax(0, 1fr); gap: .375rem; }
  .choice { padding-block: .375rem; }
  .outcome { min-height: 1lh; }
  .outcome span { display: inline; }
}
