.plates { display: grid; grid-template-columns: repeat(auto-fill, minmax(max(14rem, 30%), 1fr)); column-gap: 0.75rem; }
.plates.four { grid-template-columns: repeat(auto-fit, minmax(14rem, 1fr)); }

/* The plates share their rows, so that the drawings line up whatever is written above them. */
.plate { display: grid; grid-row: span 5; grid-template: subgrid / minmax(0, 1fr); margin-bottom: 0.75rem; background: var(--sheet); border: 1px solid var(--ink); }
.plate > header { display: flex; align-items: center; gap: 0.5rem; padding: 0.5rem 0.3rem 0.2rem 0.7rem; }
h3 { flex: 1; margin: 0; min-width: 0; font-size: 1.1rem; line-height: 1.15; overflow-wrap: anywhere; }

.plate.winner { box-shadow: 0 0 0 2px var(--option); border-color: var(--option); }

.result { display: flex; flex-wrap: wrap; align-items: center; justify-content: space-between; padding: 0 0.7rem 0.3rem 0.4rem; }
.score { display: flex; align-items: baseline; gap: 0.3rem; padding: 0 0.3rem; }
.score b { color: var(--option); font: 700 2rem/1.1 var(--font-heading); font-variant-numeric: lining-nums; }
.place { color: var(--muted-foreground); font-size: 0.95rem; }
.stamp { padding: 0.2rem 0.5rem; border: 3px double var(--option); background: var(--option) padding-box; color: var(--sheet); rotate: -4deg; }
.stamp.rejected { border-color: currentColor; background: none; color: var(--destructive); }

.costs { display: grid; grid-template-columns: repeat(4, auto); border-block: 1px solid var(--ink); }
.cost { display: grid; gap: 0; justify-items: center; padding: 0.3rem 0.1rem; border-radius: 0; line-height: 1.2; }
.cost + .cost { border-inline-start: 1px solid var(--rule); }
.cost .caption { font-size: 0.68rem; }
.cost b { font-size: 1.05rem; }
.cost b, .score span { text-decoration: underline dotted var(--muted-foreground) 1px; text-underline-offset: 3px; }
.cost:hover, .score:hover { background: var(--accent); }
.cost small { color: var(--muted-foreground); font-size: 0.72rem; }

.remarks p { margin: 0.5rem 0.7rem; font-size: 0.8rem; font-weight: 700; }
.remarks.failed { background: color-mix(in srgb, var(--destructive) 8%, transparent); }

/* On a phone the plates stay side by side, and slide. */
@media screen and (max-width: 46rem) {
  .plates, .plates.four {
    grid-template-columns: none;
    grid-template-rows: repeat(5, auto);
    grid-auto-columns: min(84%, 20rem);
    grid-auto-flow: column;
    overflow-x: auto;
    padding: 2px;
    scroll-snap-type: x mandatory;
  }
  .plate { scroll-snap-align: center; }
}
