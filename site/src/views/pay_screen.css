.paid { display: flex; gap: 0.6rem; align-items: center; min-inline-size: min(24rem, 35vw); }
b { min-inline-size: 3ch; text-align: end; font-variant-numeric: tabular-nums; }
.bar { block-size: 0.9rem; border-radius: 0 0.3rem 0.3rem 0; background: var(--lane-available); }
