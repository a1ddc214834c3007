.lanes { display: grid; grid-template-columns: repeat(4, minmax(0, 1fr)); gap: 0.75rem; }
@media (width < 60em) { .lanes { grid-template-columns: repeat(2, minmax(0, 1fr)); } }
@media (width < 34em) { .lanes { grid-template-columns: minmax(0, 1fr); } }

.lane {
  padding: 0.6rem;
  border-block-start: 0.3rem solid var(--lane);
  border-radius: var(--radius);
  background: color-mix(in srgb, var(--lane) 9%, var(--background));
}
.lane[data-lane="available"] { --lane: var(--lane-available); }
.lane[data-lane="with_client"] { --lane: var(--lane-with-client); }
.lane[data-lane="resting"] { --lane: var(--lane-resting); }
.lane[data-lane="away"] { --lane: var(--lane-away); }

h2 { display: flex; gap: 0.5rem; align-items: center; margin: 0 0.2rem 0.6rem; color: var(--lane); font-size: 1.05rem; }
.count { color: var(--muted-foreground); font-weight: 400; }
ul { display: grid; gap: 0.6rem; margin: 0; padding: 0; list-style: none; }
li { margin: 0; }
.vacant { margin: 0.2rem; color: var(--muted-foreground); }
.hint { margin: 0; color: var(--muted-foreground); font-size: 0.9rem; }
.key kbd { margin-inline-start: 0.3rem; border: 1px solid; background: none; box-shadow: none; }
.key { margin-inline-start: auto; color: var(--muted-foreground); font-size: 0.85rem; font-weight: 400; }

.lane.target { outline: 3px dashed var(--lane); outline-offset: -3px; }
.held { opacity: 0.45; }
.ghost-card {
  position: fixed;
  z-index: 3;
  margin: 0;
  padding: 0.5rem 1.1rem;
  border-radius: var(--radius);
  background: var(--foreground);
  color: var(--background);
  font-size: 1.35rem;
  font-weight: 700;
  translate: -50% -110%;
  pointer-events: none;
}
