.causes { display: grid; grid-template-columns: repeat(auto-fill, minmax(min(100%, 26rem), 1fr)); gap: 0.75rem; padding: 0; list-style: none }

.card { display: flex; flex-direction: column; gap: 0.5rem; margin: 0 }
.card > * { margin: 0 }
.card > .row { flex-wrap: nowrap; align-items: baseline }
.card > small { margin-top: auto }
.lost { background: var(--muted) }
.status { white-space: nowrap }

h3.subject { font-size: 1rem; font-weight: 600 }

.evidence { justify-content: start; font-weight: 400 }
.evidence.against { color: var(--destructive) }
.evidence:hover > span:last-child { text-decoration: underline }
