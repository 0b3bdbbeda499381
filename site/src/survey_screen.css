.workspace { display: grid; gap: 1.25rem; align-items: start }

@media screen and (min-width: 56rem) {
  .workspace.has-panel { grid-template-columns: 22rem minmax(0, 1fr) }
}

.since { padding-block: 0.75rem }
.volunteer { overflow-wrap: anywhere }
