@import "stet/look";

@palette { color: #0b6b57; gray: warm }

/* Many who use this have some sight, so the type is large and the colors are strong. A lane's
   color is never the only thing that tells it apart. */
:root {
  --font-size: 1rem;
  --radius: 0.6rem;
  --muted-foreground: light-dark(#4f4a44, #c4beb6);
  --lane-available: light-dark(#0b6b57, #6fdcbd);
  --lane-with-client: light-dark(#9a3f0b, #ffb27d);
  --lane-resting: light-dark(#3b4aa8, #aab6ff);
  --lane-away: light-dark(#57534e, #bdb7b0);
}

:focus-visible { outline: 3px solid var(--foreground); outline-offset: 2px; }

.page { display: grid; grid-template-columns: minmax(0, 1fr); gap: 0.75rem; max-inline-size: 84rem; margin-inline: auto; padding: 0.75rem 1rem 3rem; }
