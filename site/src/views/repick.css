.repick { --button: 5.5rem; position: relative; min-height: 2rem; margin-top: 0.4rem; font-size: 0.8rem; line-height: 1.3; overflow-wrap: anywhere; }

/* This unseen text alone sets the height. */
.repick::before { content: attr(data-longest); display: block; margin-inline-end: calc(var(--button) + 0.5rem); visibility: hidden; }

.offer { position: absolute; inset: 0; display: grid; grid-template-columns: 1fr var(--button); align-items: start; gap: 0.5rem; }
p { margin: 0; line-height: inherit; }
button { padding-inline: 0; }
