@import "stet/look";

@palette { color: #a8431f; gray: warm; buttons: ink }

/* By day the page is a printed manual, and in dark mode it's a blueprint. */
:root {
  --ink: light-dark(#26221c, #dce8f5);
  --paper: light-dark(#f1ead9, #0d2036);
  --sheet: light-dark(#fdfaf1, #132b47);
  --shadow: light-dark(#26221c, #000814);
  --rule: light-dark(#d3c9b2, #33506f);

  --background: var(--sheet);
  --card: var(--sheet);
  --popover: var(--sheet);
  --muted: var(--paper);
  --secondary: var(--paper);
  --accent: light-dark(#f1e8d0, #091829);
  --primary-text: light-dark(#8f3514, #ffb596);
  --destructive: light-dark(#a31621, #ffaaa5);
  --border: var(--rule);
  --input: light-dark(#7a705d, #718dac);
  --foreground: var(--ink);
  --muted-foreground: light-dark(#5b5344, #b0c4da);

  --radius: 3px;
  --font-heading: "Iowan Old Style", "Palatino Linotype", Georgia, "Liberation Serif", serif;
  --font-label: "Avenir Next Condensed", "Arial Narrow", "Liberation Sans Narrow", sans-serif-condensed, sans-serif;
}

.option-a { --option: light-dark(#28629c, #7db8f2); }
.option-b { --option: light-dark(#b0451e, #f79b72); }
.option-c { --option: light-dark(#2c7150, #72d0a0); }
.option-d { --option: light-dark(#7a4a9c, #c9a2ea); }
.option-e { --option: light-dark(#856400, #e8c652); }
.option-f { --option: light-dark(#ab2f66, #f590bc); }

html, body { background: var(--paper); }
h2, h3 { font-family: var(--font-heading); }
:root:has(:modal) { overflow: hidden; }

.manual { max-width: 96rem; margin-inline: auto; padding: 0.9rem clamp(0.75rem, 2vw, 2rem) 3rem; }

.masthead {
  display: flex;
  flex-wrap: wrap;
  align-items: end;
  justify-content: space-between;
  gap: 0.5rem 1rem;
  margin-bottom: 0.9rem;
  padding-bottom: 0.6rem;
  border-bottom: 4px double var(--ink);
}
.masthead h1 { font-size: clamp(1.6rem, 3vw, 2.2rem); line-height: 1.1; }
.masthead p { color: var(--muted-foreground); }
.contents { display: flex; justify-content: end; gap: 1.25rem; padding: 0.4rem 0.7rem 0.1rem; font-size: 0.9rem; }

/* An option's letter, in its color. */
.letter {
  display: inline-grid;
  flex: none;
  place-items: center;
  width: 1.5rem;
  height: 1.5rem;
  background: var(--option);
  color: var(--sheet);
  font: 700 0.95rem/1 var(--font-label);
}

/* A library's part number. */
.balloon {
  display: inline-grid;
  flex: none;
  place-items: center;
  width: 1.65em;
  height: 1.65em;
  border: 1px solid var(--ink);
  border-radius: 50%;
  background: var(--sheet);
  font: 700 1em/1 var(--font-label);
}

.spread { display: grid; grid-template-columns: minmax(0, 1fr) 21.5rem; align-items: start; gap: 1.25rem; }

/* The standings and the weights stay in view while the year and the estimates are edited. */
.margin {
  position: sticky;
  top: 0.75rem;
  order: 1;
  max-height: calc(100dvh - 1.5rem);
  overflow: auto;
  border: 1px solid var(--ink);
  background: var(--sheet);
}
.margin > section { padding: 0.8rem 1rem; }
.margin > section + section { border-top: 1px solid var(--ink); }

.note { margin: 0.15rem 0 0; color: var(--muted-foreground); font-size: 0.8rem; }
.caption { font: 700 0.78rem/1.2 var(--font-label); letter-spacing: 0.06em; text-transform: uppercase; }

/* Color stands for an option, so each cost has a hatching instead, as a material does in a section. */
.hatch.rebuilds { background: var(--option); }
.hatch.labor { background: repeating-linear-gradient(135deg, var(--option) 0 1.5px, transparent 1.5px 4px); }
.hatch.download { background: radial-gradient(var(--option) 1px, transparent 1.3px) 0 0 / 4px 4px; }
.hatch.waiting { background: color-mix(in srgb, var(--option) 30%, transparent); }

button.small:not(.ghost) { border: 1px solid var(--ink); }
.tools { --gap: 0.3rem; }

.number-field { display: inline-flex; flex: none; flex-wrap: nowrap; gap: 0.25rem; width: auto; min-height: 1.8rem; padding-inline: 0.3rem 0.4rem; }
.number-field input { flex: none; width: 5.3ch; min-height: 0; padding: 0.2rem 0; text-align: end; font-variant-numeric: tabular-nums; }
.number-field span { font-size: 0.78rem; }
.number-field:has(:invalid) { border-color: var(--destructive); }

.panel { margin-bottom: 0.75rem; padding: 0.7rem 1rem; border: 1px solid var(--ink); background: var(--sheet); }
.panel > header { display: flex; flex-wrap: wrap; align-items: center; gap: 0.1rem 0.75rem; margin-bottom: 0.3rem; }
.panel > header .note { flex: 1 1 14rem; }
.panel h3 { margin: 0; font-size: 1.1rem; }
.panel td { padding-block: 0.25rem; }
.named { display: flex; align-items: center; gap: 0.5rem; }
.named input { width: 100%; min-width: 9rem; }

/* In one column, the standings come first and the weights follow the drawings. */
@media (max-width: 70rem), print {
  .spread { display: flex; flex-direction: column; align-items: stretch; gap: 0; }
  .margin, .chapters { display: contents; }
  .margin > section { margin-bottom: 1.5rem; border: 1px solid var(--ink); background: var(--sheet); }
  .margin > :first-child { order: -2; }
  .chapters > :first-child { order: -1; margin-bottom: 0.5rem; }
}

@media (max-width: 46rem) {
  .controls { width: 100%; }
  .controls > * { justify-content: space-between; }
  .controls button { gap: 0.2rem; padding-inline: 0.2rem; font-size: 0.8rem; }
}
