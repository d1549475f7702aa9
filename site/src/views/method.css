dl { display: grid; grid-template-columns: repeat(auto-fit, minmax(min(17rem, 100%), 1fr)); gap: 1rem 1.5rem; margin: 0; }
dl > div { display: block; grid-column: auto; padding-top: 0.5rem; border-top: 1px solid var(--ink); }
dt { color: var(--ink); }
dd { margin: 0.2rem 0 0; font-family: var(--font-heading); font-size: 0.98rem; line-height: 1.4; }
h3 { margin: 1.5rem 0 0.6rem; font-size: 1.1rem; }
