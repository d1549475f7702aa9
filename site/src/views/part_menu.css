.part-button { display: flex; align-items: center; gap: 0.4em; width: 100%; padding: 0.15em 0.2em 0.15em 0; font: inherit; }
.part-button:hover .balloon, .part-button[aria-expanded="true"] .balloon { background: var(--ink); color: var(--sheet); }
.part-button :global(svg) { flex: none; width: 0.9em; opacity: 0.5; }

.name { flex: 1; min-width: 0; overflow: hidden; text-align: start; text-overflow: ellipsis; white-space: nowrap; }
small { display: block; font-size: 0.85em; color: var(--muted-foreground); }
.move-score { margin-inline-start: auto; padding-inline-start: 1rem; }

@container (max-width: 280px) {
  .part-button :global(svg) { display: none; }
}
