.unsaved {
  flex: none;
  position: sticky;
  top: 0;
  z-index: 10;
  display: flex;
  align-items: center;
  gap: .5rem;
  min-height: var(--warning-height);
  padding: 0 var(--gutter);
  color: white;
  background: #9c2a1f;
}

p { font-size: .8125rem; font-weight: 600; line-height: 1.25; }
button { flex: none; }
