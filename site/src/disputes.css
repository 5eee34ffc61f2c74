ul { margin: 0; padding: 0; list-style: none }
li + li { border-top: 1px solid var(--border) }

.dispute { display: flex; flex-wrap: wrap; align-items: center; gap: 0.5rem 1.5rem; width: calc(100% + 1rem); max-width: none; margin-inline: -0.5rem; padding: 0.625rem 0.5rem }
.dispute:hover { background: var(--secondary) }

.about { display: grid; flex: 1000 1 16rem; gap: 0.375rem }
.about .subject + .subject { font-weight: 400 }
.count { display: grid; flex: 1 1 15rem }
.sides { color: var(--muted-foreground) }
