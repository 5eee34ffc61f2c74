.tally { display: flex; align-items: center; gap: 2px; width: 100%; height: 0.875rem }

.seat { flex: 1; height: 0.4rem; border-radius: 1px; background: var(--tone, var(--accent)); print-color-adjust: exact }
.two-thirds { height: 100%; border-inline-start: 1.5px solid var(--foreground) }

.badge.sign { border-color: transparent; background: var(--tone-soft); color: var(--tone-text) }
.badge.awaiting { outline: 1px dashed var(--input); outline-offset: -1px; background: none; color: var(--muted-foreground) }
.badge.finding { border-color: transparent; background: var(--tone-text); color: var(--background); print-color-adjust: exact }
.badge.begun { border-color: transparent; background: var(--primary); color: var(--primary-foreground); print-color-adjust: exact }
