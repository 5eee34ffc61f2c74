.poll { width: min(30rem, 100vw) }
h2 { flex: 1; margin: 0 }

.question { display: grid; grid-template-columns: minmax(0, 1fr); gap: 0.25rem; margin: 0 }
.question dt { color: var(--muted-foreground) }
.question dd { margin: 0 0 0.5rem }
.question strong { font-size: 1.05rem; font-weight: 600 }

.reason { gap: 0.5rem }
.standing { display: grid; gap: 0.5rem; padding-top: 1rem; border-top: 1px solid var(--border) }

.ballots { display: grid; gap: 0.75rem; margin: 0; padding: 0; list-style: none }
.ballots li { display: grid; grid-template-columns: auto minmax(0, 1fr) auto; align-items: start; gap: 0.625rem }
.ballots b { display: block; font-weight: 500 }
