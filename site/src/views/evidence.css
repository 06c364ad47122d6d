section, .exhibit { flex: 1; display: flex; flex-direction: column; }

header {
  display: flex;
  flex-wrap: wrap;
  align-items: center;
  justify-content: space-between;
  gap: .5rem 1rem;
}

label { font-size: .8125rem; color: var(--muted-foreground); }
.exhibit { padding: .5rem 0 0; }

@media (prefers-reduced-motion: no-preference) {
  .exhibit { animation: grow .35s ease-out; }
}
@keyframes grow { from { opacity: 0; translate: -.5rem 0; } }
