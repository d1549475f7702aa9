.verdict { display: grid; align-content: start; min-height: 3.6rem; padding-bottom: 0.3rem; overflow-wrap: anywhere; }
.verdict h2 { margin: 0; font-size: 1.45rem; line-height: 1.2; }
.verdict p { margin: 0; line-height: 1.3; }

/* A warning stays in sight when the margin is scrolled down to the last slider. */
@media screen and (width > 70rem) {
  .pinned { position: sticky; top: 0; z-index: 1; margin-inline: -0.3rem; padding-inline: 0.3rem; background: var(--sheet); }
}

ol { margin: 0 -0.3rem; padding: 0; list-style: none; }
li { margin: 0; }

.standing {
  display: grid;
  grid-template: auto auto / auto minmax(0, 1fr) auto auto;
  align-items: center;
  gap: 0.1rem 0.5rem;
  width: 100%;
  padding: 0.2rem 0.3rem;
}
.standing:hover { background: var(--accent); }
.letter { grid-row: span 2; }
.name { overflow: hidden; text-align: start; text-overflow: ellipsis; white-space: nowrap; }
.points { grid-column: 4; font-variant-numeric: tabular-nums; }

.bar { display: flex; grid-column: 2 / -1; height: 0.65rem; }
.bar > span { box-shadow: inset 0 0 0 1px var(--option); transition: width 0.15s; }
.out .bar { opacity: 0.35; }
.out .points { text-decoration: line-through; }
