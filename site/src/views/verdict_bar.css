.verdicts { display: grid; grid-template-columns: repeat(3, minmax(0, 1fr)); gap: .75rem; }
.verdict { display: flex; flex-direction: column; align-items: stretch; justify-content: start; gap: .25rem; padding: .75rem .875rem; text-align: start; background: var(--card); border: 1px solid color-mix(in srgb, var(--verdict) 45%, transparent); border-radius: .625rem; }
.verdict:hover, .verdict[aria-pressed="true"] { background: color-mix(in srgb, var(--verdict) 9%, var(--card)); border-color: var(--verdict); }
.verdict[aria-pressed="true"] { box-shadow: inset 0 0 0 1px var(--verdict); }
strong { display: flex; align-items: center; gap: .4rem; font-size: 1.0625rem; color: var(--verdict); }
