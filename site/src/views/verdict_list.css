.rulings { flex: 0 1 auto; min-height: 0; }
.code { font-size: .92em; }
[data-verdict] { color: var(--verdict); }
.pages { flex: none; margin: 0; padding: 0 0 .5rem; }
