.pairs { display: inline-flex; align-items: center; gap: 0.625rem }
.track { width: 6rem; height: 0.4rem; border-radius: 1px; background: var(--accent) }
.track i { display: block; height: 100%; border-radius: inherit; background: var(--chart-1); print-color-adjust: exact }
