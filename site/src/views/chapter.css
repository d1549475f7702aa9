.chapter { margin-bottom: 2.25rem; outline: none; scroll-margin-top: 0.75rem; }

header { display: flex; flex-wrap: wrap; align-items: center; gap: 0.3rem 0.9rem; margin-bottom: 0.5rem; }
h2 { margin: 0; font-size: 1.4rem; }
h2 span { margin-inline-end: 0.5rem; color: var(--primary-text); }
p { flex: 1 1 16rem; margin: 0; color: var(--muted-foreground); font-size: 0.85rem; line-height: 1.3; }
