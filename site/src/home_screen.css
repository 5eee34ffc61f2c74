.investigations {
  display: grid;
  grid-template-columns: repeat(auto-fill, minmax(min(100%, 24rem), 1fr));
  gap: 1rem;
  padding: 0;
  list-style: none;
}

.card { display: flex; position: relative; flex-direction: column; gap: 0.25rem; margin: 0 }
.card > * { margin: 0 }
.card > .row { flex-wrap: nowrap; align-items: baseline }
.card > small { margin-top: auto; padding-top: 0.5rem }
.card:hover { border-color: var(--ring) }
.progress { overflow-wrap: anywhere }

/* The title's link covers the whole card. */
h2 a { color: inherit; text-decoration: none }
h2 a::after { content: ""; position: absolute; inset: 0 }

.causes { display: flex; gap: 3px; padding-block: 0.5rem 0.25rem }
.causes i { flex: 0 1 2rem; height: 0.4rem; border-radius: 1px; background: var(--accent) }
.causes .survives { background: var(--chart-1) }
