.therapist {
  display: grid;
  grid-template-columns: minmax(0, 1fr) auto;
  gap: 0.15rem 0.6rem;
  align-items: center;
  inline-size: 100%;
  padding: 0.65rem 0.8rem;
  border: 1px solid color-mix(in srgb, var(--lane) 45%, var(--border));
  border-radius: var(--radius);
  background: var(--card);
  text-align: start;
  white-space: normal;
  user-select: none;
}
.therapist:hover { border-color: var(--lane); }
.therapist.next { border-color: var(--lane); box-shadow: inset 0 0 0 1px var(--lane); }
.therapist.overdue { border-color: var(--lane); background: var(--warning-soft); }
.overdue .countdown { font-weight: 700; }

.place { color: var(--lane); font-weight: 700; }
.name { font-size: 1.35rem; font-weight: 700; line-height: 1.25; overflow-wrap: anywhere; }
.flag { white-space: nowrap; color: var(--lane); font-size: 0.85rem; font-weight: 700; }

.place, .detail, .progress, .kept, .booking, .skills { grid-column: 1 / -1; }
.client { font-weight: 600; overflow-wrap: anywhere; }
.kept, .booking { display: flex; gap: 0.35rem; align-items: center; font-weight: 600; }
.skills { color: var(--muted-foreground); font-size: 0.85rem; }

.progress { block-size: 0.4rem; margin-block: 0.2rem; border-radius: 1rem; background: var(--accent); }
.progress span { display: block; block-size: 100%; border-radius: inherit; background: var(--lane); }

/* Skills matter least while someone is working, and the room is needed for their times. */
.progress ~ .skills { display: none; }
