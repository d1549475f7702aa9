.job-card { width: min(60rem, 100vw - 1rem); max-width: none; margin-top: 3dvh; max-height: 94dvh; }
header { display: flex; align-items: center; gap: 0.6rem; }
h2 { flex: 1; min-width: 0; margin: 0; font-size: 1.4rem; overflow-wrap: anywhere; }

.sums { margin: 0 0 0.75rem; padding: 0; list-style: none; }
.sums li { display: grid; grid-template-columns: 5rem 1fr auto; align-items: baseline; gap: 0.75rem; margin: 0; padding: 0.15rem 0; }
.sums .total { margin-top: 0.2rem; border-top: 1px solid var(--ink); }
.share { color: var(--option); font-variant-numeric: tabular-nums; }

.events :global(td) { height: auto; padding-block: 0.3rem; }
.shipping { display: block; color: var(--muted-foreground); font-size: 0.78rem; font-weight: 400; line-height: 1.25; }

/* The table would cut off whatever doesn't fit a column that has a width. */
.events :global(:is(.card-top, .wrap)) { white-space: normal; overflow-wrap: anywhere; }

/* Where rows are drawn as cards, a note on shipping wraps between the date and the cost. */
.events:has(.shipping) :global(td:nth-child(1)) { flex: 0 0 3.2rem; }
.events:has(.shipping) :global(td:nth-child(2)) { flex: 1 1 0; }

@media (max-width: 46rem) {
  .sums li { grid-template-columns: 1fr auto; gap: 0; }
  .sums li > :nth-child(2) { grid-area: 2 / 1 / 3 / 3; font-size: 0.8rem; }
}
