.badge.finding { border-color: transparent; background: var(--tone-text); color: var(--background); print-color-adjust: exact }
.badge.begun { border-color: transparent; background: var(--primary); color: var(--primary-foreground); print-color-adjust: exact }
