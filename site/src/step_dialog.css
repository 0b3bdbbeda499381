.entry { display: grid; grid-template-columns: 6.5rem 5.5rem minmax(0, 1fr); gap: 0.5rem; align-items: start }
.entry p { display: grid; margin: 0; font-weight: 600; line-height: 1.25 }
.entry small { font-weight: 400 }
