.choice { flex: 1; white-space: nowrap }
.choice[aria-pressed="true"] { background: var(--tone-soft); box-shadow: inset 0 0 0 1.5px var(--tone); color: var(--tone-text) }
