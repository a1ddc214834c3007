.diary { margin: 0; padding: 0; list-style: none; }
li { display: grid; grid-template-columns: 4.5rem minmax(0, 56rem); gap: 0.6rem; margin: 0; padding-block: 0.55rem; border-block-start: 1px solid var(--border); }
b { font-variant-numeric: tabular-nums; }
.reasons { margin: 0.3rem 0 0; padding-inline-start: 0.7rem; border-inline-start: 3px solid var(--lane-available); color: var(--muted-foreground); }
