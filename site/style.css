@import "stet/look";
@import "./charts.css";

/* The build works out the page's colors from this one, which is deep water on warm sand. */
@palette { color: #11607d; gray: warm }

:root {
  --font-heading: "Iowan Old Style", "Palatino Linotype", Charter, Georgia, "Liberation Serif", serif;
}

body { font-variant-numeric: lining-nums }
h1 { font-size: clamp(1.6rem, 5vw, 2rem); overflow-wrap: anywhere }

/* Charts and figures need more air than paragraphs do. */
main.flow > :is(.stats, .chart, .history, .workspace) { margin-top: 1.5rem }

h2 { font-size: 1.4rem }
h2, h3 { font-family: var(--font-heading) }

.account-link { display: flex; align-items: center; gap: 0.5rem; color: inherit; text-decoration: none }

/* Forms */
.form-card { max-width: 42rem }
.field { display: grid; gap: 0.25rem; align-content: start }
.field.fixed, .field.fixed > dd { margin: 0 }
.names-someone { overflow-wrap: anywhere }
.field-pair { display: grid; gap: 1rem; grid-template-columns: repeat(auto-fit, minmax(13rem, 1fr)) }

/* Signing in */
.sign-in { width: 100%; max-width: 24rem; margin-inline: auto }
.signed-out { visibility: hidden }
.sign-in-again { width: 26rem; border: 0; background: none; box-shadow: none }
.sign-in-again[open] { display: grid; gap: 1rem }
.sign-in-again > .row { order: -1 }
.sign-in-again::backdrop { background: var(--background) }
fieldset[name=code] { display: contents }

/* Text */
.eyebrow {
  font-size: 0.8rem;
  font-weight: 600;
  letter-spacing: 0.06em;
  text-transform: uppercase;
  text-decoration: none;
}
.eyebrow:not(.warning) { color: var(--primary-text) }
a.eyebrow:hover { text-decoration: underline }
.unbroken { white-space: nowrap }
.note { display: flex; gap: 0.6rem; max-width: 46rem; white-space: pre-line; overflow-wrap: anywhere }
.note > svg { flex: none; margin-top: 0.2em; color: var(--muted-foreground) }

/* The panel beside a survey's profile, which says what to do next. */
.panel { border-top: 4px solid var(--primary) }
.prompt { display: grid; gap: 0.35rem }
.prompt > * { margin: 0 }
.prompt h2 { font-size: 1.6rem }

/* Tables */
.readings tr:has(.needs_repeat) { --row-background: color-mix(in srgb, var(--loss) 11%, var(--card)) }
.change-link { color: var(--muted-foreground) }
.replaced { color: var(--muted-foreground); text-decoration: line-through }
.cramped-only { display: none; max-width: 4rem; margin-left: auto; line-height: 1.2; white-space: normal }

@media (max-width: 52rem) {
  .roomy-only, th:has(.roomy-only) { display: none }
  .cramped-only { display: block }
  .readings :is(th, td) { padding-inline: 0.3rem }
}
