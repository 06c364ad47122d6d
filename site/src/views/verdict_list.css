.rulings { flex: 0 1 auto; min-height: 0; }
.code { font-size: .92em; }
[data-verdict] { color: var(--verdict); }
