.findings { display: grid; gap: 0.5rem; margin: 0; padding: 0; list-style: none }
.findings li { white-space: normal }
.panel > button { width: 100%; min-height: 2.75rem }
