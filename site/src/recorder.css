/* It's used with cold hands in bright light, so the controls are large. */
.recorder button:not(.link) { min-height: 3rem; width: 100%; font-size: 1.05rem }
.recorder form, .entering { gap: 0.75rem }

.directions { display: grid; grid-template-columns: 1fr 1fr; gap: 0.75rem }
.directions [aria-pressed="true"] {
  background: color-mix(in srgb, var(--primary) 14%, var(--card));
  box-shadow: inset 0 0 0 2px var(--primary);
  color: var(--primary-text);
  font-weight: 700;
}

.reading { height: 4rem; font-size: 1.2rem }
.reading :global(input) { font-size: 2.2rem; text-align: end; font-variant-numeric: tabular-nums }
.last-saved { display: flex; flex-wrap: wrap; gap: 0 0.5rem; align-items: baseline }
