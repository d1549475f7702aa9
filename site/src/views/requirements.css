.requirements { display: flex; flex-wrap: wrap; align-items: center; gap: 0.4rem 1rem; margin-bottom: 0.6rem; font-size: 0.85rem; }
h2 { margin: 0; }
label { gap: 0.35rem; font-size: inherit; }
.limit { display: flex; align-items: center; gap: 0.35rem; }

/* The limits wrap as one, so that none is left alone on a row. */
.limits { display: flex; gap: inherit; }
@media (max-width: 46rem) {
  .limits { flex: 0 0 100%; flex-direction: column; }
  .limit label { min-width: 8rem; }
}

.reasons { max-height: 11rem; overflow: auto; padding: 0.5rem 0.7rem; color: var(--destructive); font-size: 0.8rem; }
.reasons ul { margin: 0; padding-inline-start: 1rem; line-height: 1.3; }
.reasons li { margin: 0.15rem 0 0; }
