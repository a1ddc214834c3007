.paid { display: flex; gap: 0.6rem; align-items: center; min-inline-size: min(30rem, 35vw); }
b { min-inline-size: 4ch; text-align: end; font-variant-numeric: tabular-nums; }
.track { flex: 1; border-radius: 0.3rem; background: var(--secondary); }
.bar { display: block; block-size: 0.9rem; border-radius: inherit; background: var(--lane-available); }
