.inspection { display: grid; justify-items: start; gap: 0.25rem; padding-bottom: 0.5rem; color: var(--foreground) }

.inspection .row { --gap: 0.375rem }
.inspection :global(a) { color: inherit; font-weight: 500 }

.cell {
  display: grid;
  grid-template-columns: minmax(0, 1fr);
  justify-items: start;
  gap: 0.2rem;
  width: 100%;
  padding: 0.625rem 0.75rem 0.375rem;
  border-radius: 0;
  outline-offset: -2px;
}

.cell:hover { background: var(--secondary) }
.mine { min-height: 1lh; color: var(--muted-foreground); font-size: 0.75rem }
.owed .mine { color: var(--primary-text); font-weight: 600 }
.decisive .mine { color: var(--destructive); font-weight: 600 }
