.plates { display: grid; grid-template-columns: repeat(3, minmax(0, 1fr)); gap: 0.75rem; }

.plate { background: var(--sheet); border: 1px solid var(--ink); }
.plate > header { display: flex; align-items: center; gap: 0.5rem; padding: 0.5rem 0.3rem 0.2rem 0.7rem; }
h3 { flex: 1; margin: 0; font-family: var(--font-heading); min-width: 0; font-size: 1.1rem; line-height: 1.15; overflow-wrap: anywhere; }
