.controls { align-items: end }
.controls :global(input) { width: 6rem }

.blanks { display: grid; grid-template-columns: 2fr 1fr 3fr; gap: 1rem; margin-block: 1.25rem }
.blanks span { border-bottom: 1px solid var(--muted-foreground); color: var(--muted-foreground) }

table { width: 100%; border-collapse: collapse }
th, td { padding: 0.25rem 0.6rem; border: 1px solid var(--muted-foreground) }
thead th:nth-child(n + 3) { width: 22% }

@media print {
  .controls { display: none }
}
