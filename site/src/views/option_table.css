/* Seven columns have to fit the narrowest table that isn't drawn as cards. A card keeps its padding,
   which is where its labels go. */
@container (width > 48rem) {
  .options :global(table :is(th, td)) { padding-inline: 0 0.45rem; }
}
.options :global(.number-field .short) { width: 3.4ch; }
.options .named input { min-width: 7.5rem; }

.hold { display: inline-flex; align-items: center; gap: 0.3rem; width: max-content; }
.hold label { gap: 0.2rem; font-size: 0.8rem; }
.hold :global(.number-field:has([readonly])) { border-style: dashed; background: var(--muted); }

/* "Hold" stands over the field, and not over its checkbox. */
.options :global(table th:nth-child(5)) { text-align: start; }
