.field-notices { position: fixed; inset: auto 1rem 1rem; z-index: 50; display: grid; gap: 0.5rem; width: fit-content; margin: 0 auto; overflow-wrap: anywhere; }
.field-notices > :global(*) { display: flex; align-items: center; justify-content: space-between; gap: 0.75rem; margin: 0; padding: 0.5rem 0.9rem; border: 1px solid var(--destructive); background: var(--sheet); color: var(--ink); box-shadow: 0 2px 10px color-mix(in srgb, var(--shadow) 35%, transparent); }
