.panels { display: grid; grid-template-columns: repeat(auto-fit, minmax(min(19rem, 100%), 1fr)); column-gap: 0.75rem; }

.entry { display: flex; align-items: center; justify-content: space-between; gap: 0.5rem; margin-block: 0.4rem; font-size: 0.85rem; font-weight: 400; }
.entry :global(.number-field span) { min-width: 2.2rem; }
