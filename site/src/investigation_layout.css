.investigation { display: grid; grid-template-columns: minmax(0, 1fr); gap: 0.75rem }

nav { display: flex; gap: 1.5rem; overflow-x: auto; box-shadow: inset 0 -1px var(--border) }

nav a {
  padding-block: 0.5rem;
  border-bottom: 2px solid transparent;
  color: var(--muted-foreground);
  font-weight: 500;
  text-decoration: none;
  white-space: nowrap;
}

nav a:hover { color: var(--foreground) }
nav a[aria-current] { border-color: var(--primary-text); color: var(--foreground) }

@media (max-width: 32rem) {
  nav { display: grid; grid-template-columns: repeat(3, 1fr); gap: 0; text-align: center }
}

@media print { nav { display: none } }
