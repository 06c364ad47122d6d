.mosaic {
  display: grid;
  grid-template-columns: minmax(0, 1fr) auto;
  gap: .375rem 1.5rem;
  padding: 0 var(--gutter) .5rem;
  border-bottom: 1px solid var(--border);
}

.tiles { grid-column: 1 / -1; position: relative; height: 2rem; }

.tile {
  position: absolute;
  inset-block: 0;
  container-type: inline-size;
  display: flex;
  align-items: center;
  justify-content: start;
  min-width: 0;
  min-height: 0;
  padding: 0;
  overflow: hidden;
  background: color-mix(in srgb, var(--status) 38%, var(--paper));
  border-radius: .25rem;
  box-shadow: 0 0 0 1px var(--paper), inset 0 0 0 .5px var(--paper);
}

.tile:hover { background: color-mix(in srgb, var(--status) 60%, var(--paper)); }

.tile.open {
  z-index: 1;
  background: color-mix(in srgb, var(--status) 60%, var(--paper));
  box-shadow: inset 0 0 0 2px var(--foreground);
}

.tile span {
  padding: 0 .5rem;
  overflow: hidden;
  font-size: .72rem;
  text-overflow: ellipsis;
  white-space: nowrap;
}

@container (width < 3.5rem) { .tile span { display: none; } }

@media (prefers-reduced-motion: no-preference) {
  .tile {
    transition: left .45s ease, width .45s ease, background-color .3s;
    animation: arrive .6s ease;
  }
}
@keyframes arrive { from { opacity: 0; scale: 1 .3; } }

.news, .legend { font-size: .8125rem; }
.legend { display: flex; flex-wrap: wrap; gap: 0 1rem; margin: 0; padding: 0; }
li { display: flex; align-items: center; gap: .35rem; }

.news { overflow-wrap: anywhere; }

/* In one column, the page scrolls as a whole, so the news takes no room from anything. */
@media (width < 60rem) { .news { -webkit-line-clamp: none; } }
@media (width < 40rem) { .mosaic { grid-template-columns: minmax(0, 1fr); } }
