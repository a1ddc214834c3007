.queue > .party { display: grid; grid-template-columns: minmax(0, 1fr); gap: 0.3rem; }
.part { display: flex; gap: 0.6rem; align-items: center; }
.part > div { flex: 1; min-inline-size: 0; overflow-wrap: anywhere; }
.member { padding-inline-start: 0.7rem; border-inline-start: 3px solid var(--lane-available); }
