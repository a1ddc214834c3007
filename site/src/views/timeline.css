.chart { display: grid; grid-template-columns: fit-content(30%) minmax(0, 1fr); gap: 0.3rem 0.8rem; align-items: center; margin-block-end: 0.8rem; overflow: hidden; }
.hours { position: relative; grid-column: 2; block-size: 1.5rem; color: var(--muted-foreground); font-size: 0.85rem; }
.hours span { position: absolute; padding-inline-start: 0.25rem; border-inline-start: 1px solid; }

.track { position: relative; block-size: 1.9rem; border-radius: 0.3rem; background: var(--secondary); }
.track span {
  position: absolute;
  inset-block: 0;
  overflow: hidden;
  border-radius: 0.3rem;
  font-size: 0.85rem;
  line-height: 1.9rem;
  text-indent: 0.4rem;
  text-overflow: ellipsis;
  white-space: nowrap;
}

.away { background: repeating-linear-gradient(135deg, var(--accent) 0 4px, transparent 4px 9px); }
[data-kind] { color: var(--card); }
[data-kind="treatment"] { background: var(--lane-with-client); }
[data-kind="booking"] { background: var(--foreground); }
[data-kind="rest"] { background: var(--lane-resting); }

.legend { display: flex; flex-wrap: wrap; gap: 0.4rem; font-size: 0.85rem; }
.legend span { padding: 0.1rem 0.5rem; border-radius: 0.3rem; }
