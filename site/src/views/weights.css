h2 { margin: 0; font-size: 1.15rem; }

.weight { margin-top: 0.7rem; }
.title { display: flex; align-items: center; gap: 0.4rem; }
.swatch { --option: var(--ink); width: 1.1rem; height: 0.75rem; border: 1px solid var(--ink); }
output { margin-inline-start: auto; font-weight: 700; font-variant-numeric: tabular-nums; }

/* The bands are inset by about half a thumb, so that the thumb's middle is over its setting. */
.gauge { position: relative; height: 1.75rem; }
.bands { position: absolute; inset: 0.35rem 4.5px; display: flex; }
.band {
  position: relative;
  display: flex;
  flex-basis: 0;
  align-items: center;
  min-width: 0;
  background: var(--option);
  color: var(--sheet);
  font: 700 0.75rem/1 var(--font-label);
}
.band span { position: absolute; translate: -50%; }
.undecided { background: repeating-linear-gradient(45deg, var(--rule) 0 3px, var(--muted-foreground) 3px 4px); }

ul { min-height: 2.6em; margin: 0.1rem 0 0; padding: 0; font-size: 0.8rem; line-height: 1.3; list-style: none; }
li { margin: 0; }
