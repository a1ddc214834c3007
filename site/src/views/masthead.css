header { display: flex; flex-wrap: wrap; gap: 0.4rem 0.7rem; align-items: center; }
a { min-block-size: 2.5rem; }
h1, p { margin: 0; }
h1 { font-size: 1.5rem; }
.mark {
  display: grid;
  place-items: center;
  inline-size: 2.3rem;
  aspect-ratio: 1;
  border-radius: var(--radius);
  background: var(--primary);
  color: var(--primary-foreground);
  font-size: 1.3rem;
}
.clock { margin-inline-start: auto; font-size: 1.5rem; font-weight: 700; font-variant-numeric: tabular-nums; }
.tools { display: flex; flex-wrap: wrap; }

@media (width < 34em) {
  .tools { flex-basis: 100%; justify-content: space-between; }
  .tools > :global(*) { padding-inline: 0.3rem; }
}
