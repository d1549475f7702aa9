.exploded { position: relative; container-type: inline-size; user-select: none; }
svg { display: block; width: 100%; }

.zone { fill: transparent; transition: y 0.35s, height 0.35s, fill 0.15s; }
.zone.bundled { fill: color-mix(in srgb, var(--option) 8%, transparent); }
.zone.system { fill: color-mix(in srgb, var(--ink) 5%, transparent); }
.zone.target { fill: color-mix(in srgb, var(--option) 24%, transparent); stroke: var(--option); stroke-dasharray: 6 4; }

.grip { fill: transparent; cursor: grab; }
.library:hover .solid .top { stroke-width: 2; }

.axis { stroke: var(--ink); stroke-width: 0.7; stroke-dasharray: 12 3 2 3; }
.leader { stroke: var(--ink); stroke-width: 0.7; }
.arrow { fill: var(--ink); }

.piece { --paint: var(--sheet); transition: transform 0.35s; }
.piece.bundled { --paint: color-mix(in srgb, var(--option) 38%, var(--sheet)); }
.piece.application { --paint: color-mix(in srgb, var(--option) 80%, var(--sheet)); }
.floor { --paint: color-mix(in srgb, var(--shadow) 18%, var(--sheet)); }

.solid path { stroke: var(--ink); stroke-width: 0.7; stroke-linejoin: round; }
.solid .top { fill: var(--paint); fill-rule: evenodd; stroke-width: 1.2; }
.solid .lit { fill: color-mix(in srgb, var(--shadow) 8%, var(--paint)); }
.solid .shaded { fill: color-mix(in srgb, var(--shadow) 30%, var(--paint)); }

/* A manual draws a part that isn't fitted in broken lines. */
.phantom { opacity: 0.5; }
.phantom .solid .top { fill: none; stroke-width: 0.9; stroke-dasharray: 5 3; }
.phantom :is(.floor, .lit, .shaded) { display: none; }

.callout {
  position: absolute;
  left: 55.5%;
  right: 1%;
  display: flex;
  gap: 0.4em;
  padding-left: 0.4em;
  translate: 0 -50%;
  font-size: clamp(10.5px, 4cqw, 15px);
  line-height: 1.15;
  transition: top 0.35s;
}
.callout.part { padding-left: 0; }
.callout small { display: block; font-size: 0.85em; color: var(--muted-foreground); }
.callout b { font-family: var(--font-label); letter-spacing: 0.05em; text-transform: uppercase; }

/* A part that's dragged keeps up with the pointer. */
.dragging :is(.piece, .callout) { transition: none; }

@media (prefers-reduced-motion: reduce) {
  .zone, .piece, .callout { transition: none; }
}
