/* Charts. Gain is blue and loss is orange, which people who can't tell red from green can tell apart. */
:root {
  --sand: light-dark(#f0dfb8, #4a3f29);
  --ground: light-dark(#8a6524, #dfbd78);
  --gain: light-dark(#1479a8, #62bde8);
  --loss: light-dark(#c2490f, #f59a62);
  --sea: light-dark(#b9dcea, #1b4256);
  --pole: #c0392b;
  --sky: light-dark(#eef6f9, #16222a);
}

.chart { display: grid; gap: 0.5rem; align-content: start; margin: 0; min-width: 0 }
.chart h2 { margin: 0; font-size: 1.15rem }
.chart > select { min-width: 0 }
.plot { display: grid; font-size: 0.8rem; color: var(--muted-foreground) }
.plot p { margin: 0; max-width: none }
.x-title { text-align: center }

.plot-area {
  position: relative;
  height: var(--plot-height, clamp(11rem, 24vw, 19rem));
  margin: 1.5rem 0.75rem 1.6rem 2.75rem;
  background: linear-gradient(var(--sky), transparent);
  border-bottom: 1px solid var(--border);
  touch-action: pan-y;
  user-select: none;
}
.plot-area > svg { position: absolute; inset: 0; width: 100%; height: 100%; overflow: visible }
.plot-area > :not(svg) { position: absolute; pointer-events: none; white-space: nowrap }
.x-tick { top: 100%; translate: -50% 0.3rem }
.trend .x-tick { translate: 0 0.3rem }
.trend .x-tick + .x-tick { translate: -100% 0.3rem }
.y-tick { right: 100%; translate: -0.6rem -50% }

:is(.plot, .sparkline) :is(line, polyline, polygon) { vector-effect: non-scaling-stroke; stroke-linejoin: round }
:is(.plot, .sparkline) polyline { fill: none; stroke: var(--ink); stroke-width: 2.5 }
.rule { stroke: var(--border) }
.rule.zero { stroke: var(--muted-foreground); stroke-opacity: 0.5 }
polygon.sand { fill: var(--sand); fill-opacity: 0.85 }

/* Each kind of line has an ink, which its swatch in a legend shares. */
.surface, .agrees { --ink: var(--ground) }
.unchecked { --ink: light-dark(#a8a29e, #8d8781) }
.needs_repeat { --ink: var(--loss) }
.repeated { --ink: var(--gain) }
.plot :is(polyline.needs_repeat, polyline.repeated) { stroke-width: 5; stroke-linecap: round }

/* The profiles differ in their dashes too, for those who can't tell the hues apart, and on paper. */
.age-0 { --ink: var(--ground) }
.age-1 { --ink: light-dark(#0a62c9, #6cb4ff); stroke-dasharray: 14 4 }
.age-2 { --ink: light-dark(#cc2277, #ff85bd); stroke-dasharray: 5 4 }
.age-3 { --ink: light-dark(#0b8043, #58d68d); stroke-dasharray: 10 3 2 3 }
.age-4 { --ink: var(--foreground); stroke-dasharray: 2 4 }
.recent polyline:not(.age-0) { stroke-width: 2 }
.sample { flex: none; width: 2rem; height: 4px; stroke: var(--ink); stroke-width: 3 }
.earlier { --ink: var(--muted-foreground) }
.later, .difference { --ink: var(--foreground) }
.gain { --ink: var(--gain) }
.loss { --ink: var(--loss) }
.plot polyline.earlier { stroke-dasharray: 5 4; stroke-width: 2 }
.plot :is(polyline.later, polyline.difference) { stroke-width: 2 }
polygon.gain, polygon.loss { fill: var(--ink); fill-opacity: 0.6 }
.sand-change { color: var(--ink, inherit); font-weight: 600; white-space: nowrap }
.low-plot { --plot-height: 8rem }

.unshared {
  inset-block: 0;
  right: 0;
  overflow: hidden;
  container-type: inline-size;
  text-align: center;
  border-left: 1px solid var(--muted-foreground);
  background: repeating-linear-gradient(135deg, transparent 0 7px, var(--border) 7px 8px);
}
@container (max-width: 5.5rem) {
  .unshared > span { writing-mode: vertical-rl; padding-top: 0.25rem }
}

/* The bands have the plot's own margins, so they line up with it. A name starts with its band, unless it would overflow. */
.bands { display: grid; gap: 0.2rem; margin: 0 0.75rem 0 2.75rem; padding: 0; list-style: none; font-size: 0.8rem }
.bands > li { margin: 0; min-width: 0 }
.band-name { display: flex; line-height: 1.3 }
.band-name > b { flex: none; max-width: 100%; overflow-wrap: anywhere; font-weight: 600 }
.band { display: block; height: 0.4rem; border: 2px solid var(--ground); border-bottom: 0 }
.band.cut { border-right: 0 }
.zone-edge { stroke: var(--ground); stroke-dasharray: 2 3 }

.marker { width: 7px; height: 20px; translate: -50% -100%; border-radius: 2px 2px 0 0; background: var(--foreground) }
.pole {
  width: 4px;
  height: 32px;
  translate: -50% -100%;
  outline: 1px solid var(--pole);
  background: repeating-linear-gradient(var(--pole) 0 8px, #fff 8px 16px);
}
.dot {
  width: 11px;
  height: 11px;
  translate: -50% -50%;
  border: 2px solid var(--card);
  border-radius: 50%;
  background: var(--ink, var(--ground));
}

.cursor { inset-block: 0; border-left: 1px dashed var(--muted-foreground) }
.readout {
  position: absolute;
  top: 0.25rem;
  left: 0.5rem;
  display: grid;
  padding: 0.35rem 0.6rem;
  border: 1px solid var(--border);
  border-radius: var(--radius);
  background: var(--card);
  color: var(--foreground);
}
.past-middle .readout { left: auto; right: 0.5rem }

.legend { display: flex; flex-wrap: wrap; gap: 0.25rem 1.1rem; font-size: 0.8rem; color: var(--muted-foreground) }
.legend > span { display: flex; align-items: center; gap: 0.4rem }
.swatch { flex: none; width: 1.1rem; height: 4px; border-radius: 2px; background: var(--ink) }
.swatch.block { width: 0.8rem; height: 0.8rem; opacity: 0.6 }
.swatch.earlier { background: repeating-linear-gradient(90deg, var(--ink) 0 5px, transparent 5px 7px) }

.stretches td:last-child { width: 55% }
.bar { min-width: 2px; height: 0.8rem; border-radius: 2px; background: var(--ink); opacity: 0.6 }
