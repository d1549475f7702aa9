/* The look clips a slider to its rounded ends, which would cut this taller thumb and its focus ring. */
input { position: absolute; inset: 0; width: 100%; height: 100%; margin: 0; padding: 0; overflow: visible; background: none; appearance: none; cursor: ew-resize; }
input::-webkit-slider-runnable-track { height: 100%; background: none; box-shadow: none; }
input::-moz-range-track, input::-moz-range-progress { background: none; }
input::-webkit-slider-thumb {
  width: 12px;
  height: 1.75rem;
  margin: 0;
  border: 2px solid var(--ink);
  border-radius: 3px;
  background: var(--sheet);
  box-shadow: none;
  appearance: none;
}
input::-moz-range-thumb {
  box-sizing: border-box;
  width: 12px;
  height: 1.75rem;
  border: 2px solid var(--ink);
  border-radius: 3px;
  background: var(--sheet);
}
