.companion { display: grid; gap: 0.8rem; padding: 0.4rem 0.8rem 0.8rem; border: 1px solid var(--input); border-radius: var(--radius); }
.companion > legend { padding-inline: 0.3rem; font-size: 1.1rem; font-weight: 700; }
