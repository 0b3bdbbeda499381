.guide { display: grid; gap: 2.5rem; align-items: start; grid-template-columns: repeat(auto-fit, minmax(min(22rem, 100%), 1fr)) }
.guide ol { display: grid; gap: 1.25rem; margin: 0; padding: 0; list-style: none; counter-reset: stage }
.guide li { position: relative; margin: 0; padding-inline-start: 3rem; counter-increment: stage }
.guide li::before {
  content: counter(stage);
  position: absolute;
  inset-inline-start: 0;
  display: grid;
  place-items: center;
  width: 2rem;
  height: 2rem;
  border-radius: 50%;
  background: var(--sand);
  font-weight: 700;
}
.guide h2 { margin: 0 0 0.25rem; font-size: 1.2rem }
.guide li p { margin: 0 }
figure { display: grid; gap: 0.75rem; margin: 0 }

.sighting { width: 100%; border-radius: var(--radius); fill: var(--foreground); font-size: 15px }
.sky { fill: var(--sky) }
.sea { fill: var(--sea) }
.far-sand { fill: var(--sand); opacity: 0.35 }
.beach { fill: var(--sand); stroke: var(--ground); stroke-width: 2 }
.staff { stroke: var(--pole); stroke-width: 8 }
.stripes { stroke: #fff; stroke-width: 5; stroke-dasharray: 0 18 18 0 }
.sight { stroke: var(--foreground); stroke-dasharray: 5 5 }
.ink { fill: none; stroke: var(--foreground); stroke-width: 1.5 }
