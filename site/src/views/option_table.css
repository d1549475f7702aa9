/* Seven columns have to fit the narrowest table that isn't drawn as cards. */
.options :global(table :is(th, td)) { padding-inline: 0 0.65rem; }
.options :global(.number-field .short) { width: 3.4ch; }
