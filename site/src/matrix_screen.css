.matrix :global(td) { padding: 0 }
.matrix :global(td:has(.owed)) { background: var(--selected) }
.matrix :global(td:has(.decisive)) { background: var(--destructive-soft) }

@media screen { .matrix { max-height: 85vh } }

th { width: 9.5rem; padding: 0.625rem 0.75rem; vertical-align: top; white-space: normal }
th:first-child { width: clamp(8.5rem, 20vw, 16rem); vertical-align: bottom }

.cause { padding: 0.625rem 0.75rem 0.625rem 0; white-space: normal }
.cause:has(:global(button)) { padding-block: 0.375rem 0.125rem }

/* It reaches into the cell's padding, so that it takes one line on a phone. */
.cause :global(button) {
  display: block;
  max-width: none;
  min-height: 1.5rem;
  margin-inline-end: -0.625rem;
  font-size: 0.75rem;
  text-align: start;
  white-space: normal;
}

/* The printout takes the grid's place. Until the page's script starts there's none, so the grid is printed. */
@media print { :global(main:has(.printout)) .matrix { display: none } }
