.help { width: 42rem; }
p { margin-block: .75rem; }
h2 { font-size: 1.5rem; outline: none; }
.advice { display: grid; grid-template-columns: auto minmax(0, 1fr); gap: .5rem 1rem; }

.advice dt {
  display: flex;
  align-items: center;
  align-self: start;
  gap: .4rem;
  font-size: inherit;
  font-weight: 600;
  color: var(--verdict);
}

.advice dd { margin: 0; }
@media (width < 36rem) { .advice { grid-template-columns: minmax(0, 1fr); } }
