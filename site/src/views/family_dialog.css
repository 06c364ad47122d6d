.family-dialog { gap: .75rem; width: 42rem; }
.family-dialog > * { flex: none; margin: 0; }
label, input { max-width: none; }
.choices { display: grid; grid-template-columns: repeat(3, minmax(0, 1fr)); gap: .5rem; }
.choice { padding: .5rem .75rem; }
.outcome { min-height: 2lh; color: var(--foreground); }
.outcome span { display: block; }

.family-dialog > .members { flex: 0 1 auto; min-height: 6rem; }
.members .code { font-size: .92em; white-space: break-spaces; }
.pages { padding: 0; }

@media (width < 40rem) {
  .family-dialog { max-height: calc(100dvh - 1rem); margin-top: .5rem; padding: 1rem; }
  .choices { grid-template-columns: minmax(0, 1fr); gap: .375rem; }
  .choice { padding-block: .375rem; }
  .outcome { min-height: 1lh; }
  .outcome span { display: inline; }
}
