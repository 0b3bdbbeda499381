.same-day { display: grid; gap: 0.5rem; max-width: 46rem; overflow-wrap: anywhere }
.same-day > * { margin: 0 }
.same-day ul { display: grid; gap: 0.5rem; padding: 0; list-style: none }
.same-day .badge { margin-inline: 0.25rem }
