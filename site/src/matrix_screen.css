.matrix :global(td) { padding: 0 }
.matrix :global(td:has(.owed)) { background: var(--selected) }
.matrix :global(td:has(.decisive)) { background: var(--destructive-soft) }

@media screen { .matrix { max-height: 85vh } }

th { width: 9.5rem; padding: 0.625rem 0.75rem; vertical-align: top; white-space: normal }
th:first-child { width: clamp(8.5rem, 20vw, 16rem); vertical-align: bottom }

.inspection { display: grid; justify-items: start; gap: 0.25rem; padding-bottom: 0.5rem; color: var(--foreground) }

.inspection .row { --gap: 0.375rem }
.inspection :global(a) { color: inherit; font-weight: 500 }

.cause { padding: 0.625rem 0.75rem 0.625rem 0; white-space: normal }
.cause:has(:global(button)) { padding-block: 0.375rem 0.125rem }

/* It reaches into the cell's padding, so that it takes one line on a phone. */
.cause :global(button) {
  display: block;
  max-width: none;
  min-height: 1.5rem;
  margin-inline-end: -0.625rem;
  font-size: 0.75rem;
  text-align: start;
  white-space: normal;
}

.cell {
  display: grid;
  grid-template-columns: minmax(0, 1fr);
  justify-items: start;
  gap: 0.2rem;
  width: 100%;
  padding: 0.625rem 0.75rem 0.375rem;
  border-radius: 0;
  outline-offset: -2px;
}

.cell:hover { background: var(--secondary) }
.mine { min-height: 1lh; color: var(--muted-foreground); font-size: 0.75rem }
.owed .mine { color: var(--primary-text); font-weight: 600 }
.decisive .mine { color: var(--destructive); font-weight: 600 }

/* On paper. Chromium repeats a table's heading on each sheet only if it takes under a quarter of one. */
@media screen { .printout { display: none } }
@media print { .printout + :global(*) { display: none } }

.printout table { table-layout: fixed; width: 100%; font-size: 8pt; line-height: 1.2 }
.printout table + table { margin-top: 1.5rem; break-inside: avoid }
.printout tr { break-inside: avoid }
.printout th { width: auto; padding: 3pt; font-size: inherit; overflow-wrap: anywhere }
.printout thead th:first-child { width: 26% }
.printout tbody th { color: var(--foreground); vertical-align: top }
.printout td { padding: 0; vertical-align: top }
.printout .inspection { padding: 0 }
.printout .cell { gap: 0; padding: 3pt }
.printout .mine, .printout :global(.badge), .printout :global(.tag) { font-size: 8pt }
