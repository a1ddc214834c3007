.practice {
  display: flex;
  flex-wrap: wrap;
  gap: 0 1.2rem;
  align-items: center;
  padding: 0.1rem 1rem;
  border-radius: var(--radius);
  background: var(--warning-soft);
}
p { flex: 1 1 16rem; margin: 0.3rem 0; }
button { min-block-size: 2rem; text-decoration: underline; }
