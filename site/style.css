@import "stet/look";

@palette { color: #b4372b; gray: warm; buttons: ink }

:root {
  --font-heading: "Iowan Old Style", Charter, Georgia, "Liberation Serif", serif;
  --font-code: ui-monospace, "SF Mono", Menlo, Consolas, "Liberation Mono", monospace;
  --gutter: 1.5rem;
  --warning-height: 0rem;
  --paper: light-dark(#faf7f2, #171513);
  --doubtful: light-dark(#e09b1a, #e0a43a);
  --settled: light-dark(#1f8a70, #43b597);
  --unblamed: light-dark(#8d8781, #8d8781);
}

body { background: var(--paper); }
h1, h2, h3, p { margin: 0; }
h1, h2 { font-family: var(--font-heading); }
.code { font-family: var(--font-code); overflow-wrap: anywhere; }
.two-lines { display: -webkit-box; -webkit-box-orient: vertical; -webkit-line-clamp: 2; overflow: hidden; }

[data-status="doubtful"] { --status: var(--doubtful); }
[data-status="settled"] { --status: var(--settled); }
[data-status="unblamed"] { --status: var(--unblamed); }

/* The frame fills the window, and its two columns scroll by themselves. */
.app { display: flex; flex-direction: column; height: 100dvh; }

/* The list keeps its room, and the notes beneath it make do with what's left. */
.workbench {
  flex: 1;
  min-height: 0;
  display: grid;
  grid-template:
    "bench ledger" minmax(min(17.5rem, 43dvh), 1fr)
    "bench notes" minmax(0, auto) / minmax(0, 1fr) minmax(27rem, 35%);
}

.welcome { max-width: 40rem; width: 100%; margin: 2rem auto; padding: 0 1rem; }
.welcome h2 { font-size: 2rem; font-weight: 500; }

[data-verdict="culprit"] { --verdict: light-dark(#b4372b, #f08a7e); }
[data-verdict="bystander"] { --verdict: light-dark(#55616e, #a9b5c2); }
[data-verdict="with_caller"] { --verdict: light-dark(#4a4fc0, #a3a7f5); }

.bench {
  grid-area: bench;
  border-right: 1px solid var(--border);
  min-height: 0;
  overflow-y: auto;
  padding: .75rem var(--gutter) 0;
}

/* Each branch of the trunk has a color, which its callers share. */
[data-limb="0"] { --limb: #3f7fc4; }
[data-limb="1"] { --limb: #d9703a; }
[data-limb="2"] { --limb: #8f63c9; }
[data-limb="3"] { --limb: #2c9fae; }
[data-limb="4"] { --limb: #cf5a8e; }
[data-limb="5"] { --limb: #869a35; }
[data-limb="6"] { --limb: #99806a; }

/* The warning about unsaved changes has the top of the window to itself. */
:root:has(.unsaved) {
  --warning-height: 2.75rem;
  scroll-padding-top: calc(var(--warning-height) + .25rem);
}

dialog, dialog::backdrop { top: var(--warning-height); }
.app.has-unsaved dialog { max-height: calc(90dvh - var(--warning-height)); }

/* In their usual corner, toasts would cover the button that adds a note. */
.toasts { --toasts-inset: calc(var(--warning-height) + 3rem) 1rem auto auto; }

/* A narrow window has one column, and scrolls as a whole. */
@media (width < 60rem) {
  .app { height: auto; }
  .workbench { grid-template: "bench" "notes" "ledger" / minmax(0, 1fr); }
  .bench { overflow: visible; border-right: none; }
}

@media (width < 40rem) {
  :root { --gutter: .75rem; }
}
