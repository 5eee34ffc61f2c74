.conclusion { border-color: var(--ring) }

.survivors { display: grid; gap: 0.375rem; padding: 0.75rem; border-radius: var(--radius); background: var(--selected) }
.survivors > * { margin: 0 }
.survivors h3 { color: var(--primary-text); font-size: 0.875rem }
