.scroller { overflow-x: auto; border: 1px solid var(--ink); background: var(--sheet); }
.timeline { --heading: 10.5rem; --edge: 1rem; position: relative; min-width: 48rem; padding-top: 1.7rem; user-select: none; }

.months { position: absolute; inset: 0 var(--edge) 0 var(--heading); display: flex; }
.months span { flex-basis: 0; min-width: 0; padding-top: 0.4rem; text-align: center; }
.months span:nth-child(odd) { background: color-mix(in srgb, var(--ink) 4%, transparent); }

.lane { display: grid; grid-template-columns: var(--heading) 1fr; padding-right: var(--edge); border-top: 1px solid var(--rule); }
.heading { display: flex; align-items: center; gap: 0.4rem; padding-inline: 0.6rem 0.9rem; font-size: 0.82rem; }
.heading small { margin-inline-start: auto; color: var(--muted-foreground); }
.name { overflow: hidden; text-overflow: ellipsis; white-space: nowrap; }
.track { position: relative; }

.marker {
  position: absolute;
  display: grid;
  place-items: center;
  min-width: 24px;
  height: 24px;
  min-height: 0;
  padding: 0;
  border: 1px solid var(--ink);
  background: var(--sheet);
  font: 700 0.9rem/1 var(--font-label);
  translate: -50%;
  cursor: grab;
}
.marker.release { background: var(--ink); color: var(--sheet); }
.marker.fix { border-radius: 50%; }
.marker.upgrade { border-width: 2px; border-radius: 12px 12px 2px 2px; }
.marker.away { min-width: 10px; translate: none; background: repeating-linear-gradient(45deg, var(--ink) 0 1px, var(--sheet) 1px 5px); }
.critical { width: 13px; border-radius: 50%; background: var(--destructive); color: var(--sheet); font: 700 11px/13px var(--font-label); text-align: center; }
.critical.idle { background: var(--muted-foreground); }
.marker .critical { position: absolute; top: -5px; right: -5px; }
.date { position: absolute; bottom: 115%; padding: 0.2rem 0.3rem; background: var(--ink); color: var(--sheet); white-space: nowrap; }
.marker:hover { box-shadow: 0 0 0 3px var(--rule); }

.effects { border-top: 1px solid var(--ink); }
.rebuilds, .waits { position: relative; }
.waits { margin-top: 2px; }
.rebuild { width: 9px; height: 8px; background: var(--ink); clip-path: polygon(0 0, 100% 0, 50% 100%); }
.rebuild.several { width: auto; height: 18px; padding-inline: 4px; color: var(--sheet); font-size: 0.7rem; font-style: normal; font-weight: 700; line-height: 13px; clip-path: polygon(0 0, 100% 0, 100% 13px, 50% 100%, 0 13px); }
.wait { height: 11px; background: var(--option, var(--muted-foreground)); font-style: normal; }
.track .rebuild { position: absolute; translate: -50%; }
.track .wait { position: absolute; }
.wait small { position: absolute; top: 13px; left: 50%; translate: -50%; color: var(--option); font-size: 0.7rem; font-weight: 700; line-height: 1; }

.legend { display: flex; flex-wrap: wrap; gap: 0.2rem 1.25rem; margin-top: 0.4rem; }
.legend span { display: flex; align-items: center; gap: 0.35rem; }
.legend .wait { width: 18px; }

/* On a phone the year slides under its headings. */
@media (max-width: 46rem) {
  .timeline { --heading: 8rem; }
  .heading { position: sticky; left: 0; z-index: 1; margin-right: 13px; padding-right: 0.3rem; background: var(--sheet); line-height: 1.1; }
}
