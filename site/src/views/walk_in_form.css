.companion { display: grid; gap: 0.8rem; padding: 0.4rem 0.8rem 0.8rem; border: 1px solid var(--input); border-radius: var(--radius); }
.companion > legend { padding-inline: 0.3rem; font-size: 1.1rem; font-weight: 700; }

.members { display: grid; gap: 1.25rem; }

/* Only the members scroll, so the preview and the buttons stay in view and cover nothing. A very
   short window, as under a magnifier, has no room for that. The padding is for the focus ring. */
@media screen and (height >= 30em) {
  form { display: flex; flex-direction: column; min-block-size: 0; }
  form > * { flex: none; }
  .members { flex: initial; overflow-y: auto; margin: -0.4rem; padding: 0.4rem; scroll-padding-block: 3rem; }
}
