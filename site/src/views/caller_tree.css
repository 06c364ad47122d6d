.scroller {
  flex: 1;
  display: flex;
  flex-direction: column;
  justify-content: center;
  overflow-x: auto;
}

.tree { flex: 1; position: relative; min-width: 44rem; }
svg { position: absolute; inset: 0; width: 100%; height: 100%; }
path { fill: var(--limb); opacity: .45; }

.trunk {
  position: absolute;
  top: 50%;
  translate: 0 -50%;
  display: flex;
  flex-direction: column;
  justify-content: center;
  gap: .25rem;
  padding: .5rem .625rem;
  overflow: hidden;
  font-size: .8125rem;
  font-weight: 700;
  line-height: 1.25;
  color: var(--background);
  background: var(--foreground);
  border-radius: .5rem 0 0 .5rem;
}

.trunk .beginning {
  display: -webkit-box;
  -webkit-box-orient: vertical;
  -webkit-line-clamp: 3;
  overflow: hidden;
  word-break: break-all;
}

.trunk small { color: inherit; font-weight: 400; opacity: .75; }

.node { position: absolute; }

.face {
  display: flex;
  flex-direction: column;
  align-items: stretch;
  justify-content: center;
  gap: 0;
  width: 100%;
  height: 100%;
  min-height: 0;
  padding: 0 .375rem 0 .5rem;
  line-height: 1.25;
  text-align: start;
  background: color-mix(in srgb, var(--limb) 14%, var(--card));
  border-left: 3px solid var(--limb);
  border-radius: 0 .25rem .25rem 0;
}

button.face:hover, button.face[aria-expanded="true"] {
  background: color-mix(in srgb, var(--limb) 30%, var(--card));
}

.vague {
  font-style: italic;
  color: var(--muted-foreground);
  background: color-mix(in srgb, var(--limb) 6%, var(--card));
}

.name {
  display: flex;
  align-items: center;
  justify-content: space-between;
  gap: .25rem;
  font-size: .78rem;
}

.name .code { flex: 1; min-width: 0; white-space: pre; }

.name .beginning {
  display: inline-block;
  max-width: calc(100% - var(--ending-width));
  overflow: hidden;
  text-overflow: ellipsis;
  vertical-align: bottom;
}

.face small { overflow: hidden; text-overflow: ellipsis; white-space: nowrap; }
[data-column="0"] .code { font-weight: 700; }
.face small { font-size: .72rem; color: var(--muted-foreground); }
.ruling { flex: none; display: flex; color: var(--verdict); }
