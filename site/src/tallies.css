.tally { display: flex; align-items: center; gap: 2px; width: 100%; height: 0.875rem }

.seat { flex: 1; height: 0.4rem; border-radius: 1px; background: var(--tone, var(--accent)); print-color-adjust: exact }
.two-thirds { height: 100%; border-inline-start: 1.5px solid var(--foreground) }

.badge.sign { border-color: transparent; background: var(--tone-soft); color: var(--tone-text) }
