@import "stet/look";

@palette { color: #0b6b57; gray: warm }

/* Many who use this have some sight, so the type is large and the colors are strong. A lane's
   color is never the only thing that tells it apart. */
:root {
  --font-size: 1rem;
  --radius: 0.6rem;
  --muted-foreground: color-mix(in srgb, var(--foreground) 78%, var(--background));
  --caption: #12352e;
  --lane-available: #0b6b57;
  --lane-with-client: #9a3f0b;
  --lane-resting: #3b4aa8;
  --lane-away: #57534e;
}

@media screen and (prefers-color-scheme: dark) {
  :root {
    --caption: #17463c;
    --lane-available: #6fdcbd;
    --lane-with-client: #ffb27d;
    --lane-resting: #aab6ff;
    --lane-away: #bdb7b0;
  }
}

:focus-visible { outline: 3px solid var(--foreground); outline-offset: 2px; }

.page { display: grid; grid-template-columns: minmax(0, 1fr); gap: 0.75rem; max-inline-size: 84rem; margin-inline: auto; padding: 0.75rem 1rem 3rem; }

.modal { inline-size: min(38rem, 100vw - 1.5rem); scroll-padding-block: 3rem; }
.modal[open]:has(.members) { display: flex; flex-direction: column; }

.pair { display: grid; grid-template-columns: repeat(auto-fit, minmax(min(14rem, 100%), 1fr)); gap: 0.8rem 1rem; }

.chips { display: flex; flex-flow: row wrap; gap: 0.4rem; }
.chips label {
  display: flex;
  gap: 0.45rem;
  align-items: center;
  min-block-size: 2.6rem;
  margin: 0;
  padding-inline: 0.7rem;
  border: 1px solid var(--input);
  border-radius: var(--radius);
}
.chips label:has(:checked) { border-color: var(--primary-text); background: var(--selected); }
.chips label:has(:focus-visible) { outline: 3px solid var(--foreground); outline-offset: 1px; }
.chips input:focus-visible { outline: none; }

#outcome { min-block-size: 4.2rem; }
.outcome { margin: 0; padding: 0.6rem 0.8rem; border-radius: var(--radius); background: var(--selected); }
.outcome.refused { background: var(--destructive-soft); }

.panel { padding: 0.8rem 1rem; border: 1px solid var(--border); border-radius: var(--radius); background: var(--card); }
.panel h2 { margin: 0 0 0.4rem; font-size: 1.15rem; }
.panel > p { margin: 0; }

/* The caption stays at the top, and mustn't hide whatever has the focus, however long it is. */
html { --tallest-caption: 36dvh; scroll-padding-block: calc(var(--tallest-caption) + 1rem) 1rem; }

button, select, input:not([type="radio"], [type="checkbox"]) { min-block-size: 2.5rem; }
[role="menuitem"]:focus-visible { outline-offset: -3px; }

.screen { display: grid; grid-template-columns: minmax(0, 1fr); gap: 0.75rem; padding-block-start: 0.75rem; }
.screen-head { display: flex; flex-wrap: wrap; gap: 0.6rem; align-items: end; }
.screen-head > :first-child { flex: 1 1 20rem; }
.screen-head h2, .screen-head p { margin: 0; }
.screen-head h2 { font-size: 1.35rem; }

:is(h2, h3)[tabindex="-1"] { inline-size: fit-content; }
td button { margin-block: 0.3rem; }

@media (width < 34em) {
  .modal { padding: 1rem; }
  .chips label { padding-inline: 0.45rem; font-size: 0.95rem; }
}
