.caption {
  --ink: #fffdf7;
  display: flex;
  flex-wrap: wrap;
  gap: 0.5rem 0.8rem;
  align-items: center;
  min-block-size: 4.2rem;
  padding: 0.5rem 1rem;
  border: 1px solid transparent;
  border-radius: var(--radius);
  background: var(--caption);
  color: var(--ink);
  font-size: 1.2rem;
}
.caption.refused { background: #7a2416; }
p { flex: 1 1 14rem; margin: 0; line-height: 1.3; overflow-wrap: anywhere; }
.caption :global(button) { color: inherit; font-size: 1rem; }
.caption :global(button:hover) { background: #ffffff26; }
.caption :global(:focus-visible) { outline-color: var(--ink); }

@media (width <= 48em) {
  .caption { gap: 0 0.3rem; justify-content: end; padding: 0.5rem 0.7rem 0; font-size: 1rem; }
  .caption > :global(svg) { display: none; }
  p { flex-basis: 100%; }
}

/* With enlarged text or a short window, a caption that stayed in view would cover too much. */
@media (height > 36em) {
  .caption { position: sticky; inset-block-start: 0.4rem; z-index: 2; max-block-size: var(--tallest-caption); overflow-y: auto; }
}
