.line-cards {
  display: grid;
  gap: 1rem;
  grid-template-columns: repeat(auto-fill, minmax(min(19rem, 100%), 1fr));
  padding: 0;
  list-style: none;
}

.line-card { padding: 0; overflow: hidden }
.line-card:hover { border-color: var(--primary) }
.sparkline { display: grid; place-items: center; height: 7rem; background: var(--sky) }
.sparkline svg { width: 100%; height: 7rem }
.retired { position: absolute; top: 0.6rem; right: 0.6rem }
.about { display: grid; gap: 0.15rem; padding: 0.85rem 1rem 1rem; overflow-wrap: anywhere }
.about > * { margin: 0 }
.about h3 { font-size: 1.2rem }

.to-do { display: grid; gap: 0.25rem; padding-block: 1rem 0.5rem; border-left: 4px solid var(--primary) }
.to-do h2 { font-size: 1.15rem }

/* A link that takes a click anywhere on its row or card. */
li { position: relative }
.covering { color: inherit; font-weight: 600; text-decoration: none }
.covering::after { content: ""; position: absolute; inset: 0 }
.covering:hover { color: var(--primary-text) }
