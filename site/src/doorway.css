.doorway { display: grid; min-height: 100dvh; align-content: start }
aside { display: grid; align-content: space-between; overflow: hidden; background: var(--sky) }
main { width: 100%; max-width: 27rem; margin: auto; padding: 1.5rem }

.pitch { display: grid; gap: 0.75rem; padding: clamp(1.5rem, 6vw, 5rem); padding-bottom: 0; font-size: 1.1rem }
.pitch p { margin: 0; max-width: 28rem }
.name { font: 700 clamp(1.8rem, 4.5vw, 3.6rem) / 1.05 var(--font-heading); color: var(--primary-text) }

svg { display: block; width: 100%; height: auto }
.sea { fill: var(--sea) }
.beach { fill: var(--sand) }
.last-year { fill: none; stroke: var(--ground); stroke-width: 1.5; stroke-dasharray: 5 5 }
.post { stroke: var(--foreground); stroke-width: 7 }
.staff { stroke: var(--pole); stroke-width: 6 }
.stripes { stroke: #fff; stroke-width: 3.5; stroke-dasharray: 0 12 12 0 }

@media (min-width: 56rem) {
  .doorway { grid-template-columns: 6fr 5fr; align-content: stretch }
}
