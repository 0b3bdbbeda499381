.history { display: grid; gap: 1.25rem }

@media (min-width: 56rem) {
  .history.has-both { grid-template-columns: minmax(0, 3fr) minmax(0, 2fr) }
}
