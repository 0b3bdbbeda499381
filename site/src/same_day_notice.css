.same-day { display: grid; gap: 0.5rem; overflow-wrap: anywhere }
.same-day > * { margin: 0 }
.same-day ul { display: grid; gap: 0.5rem; padding: 0; list-style: none }
.same-day li { display: flex; flex-wrap: wrap; gap: 0.25rem 0.6rem; align-items: baseline }
