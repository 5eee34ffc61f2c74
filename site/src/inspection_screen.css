hgroup h2 { font-size: 1.25rem }
.stage { margin-block: 0.375rem }

.findings { display: grid; gap: 0.75rem; list-style: none }
.findings li { display: grid; gap: 0.375rem }
.superseded { padding-top: 0.75rem; border-top: 1px solid var(--border); color: var(--muted-foreground) }
.superseded :global(.badge) { text-decoration: line-through }

.predictions { margin: 0; padding: 0; list-style: none }

.predictions li {
  display: grid;
  grid-template-columns: minmax(0, 1fr) 12rem 20rem;
  align-items: center;
  gap: 0.25rem 1.5rem;
  padding-block: 0.375rem;
  border-bottom: 1px solid var(--border);
}

.poll { display: grid; grid-template-columns: minmax(0, 1fr); justify-items: start; gap: 0.2rem; padding: 0.375rem 0.5rem }
.poll:hover { background: var(--secondary) }
.effect { justify-self: end }

@media (max-width: 52rem) {
  .predictions li { grid-template-columns: minmax(0, 1fr); padding-block: 0.75rem }
  .poll { padding-inline: 0 }
  .effect { justify-self: start }
}
