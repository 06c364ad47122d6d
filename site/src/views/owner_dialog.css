.owner-dialog { gap: .5rem; width: 48rem; }
.owner-dialog > :global(*) { margin-block: 0; }
p { flex: none; overflow-wrap: anywhere; }

/* The list needs all of a phone's width. */
@media (width < 40rem) { .owner-dialog { max-width: 100%; padding: .75rem; } }
