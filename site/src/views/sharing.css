.sharing { display: flex; flex-wrap: wrap; align-items: center; gap: 0.1rem 1rem; margin-bottom: 0.6rem; }
label { gap: 0.35rem; font-size: 0.85rem; }
p.note { flex: 1 1 16rem; margin: 0; }

.no-effect { display: block; font-style: italic; }
