@media screen { .printout { display: none } }

/* Chromium repeats a table's heading on each sheet only if it takes under a quarter of one. */
.printout table { table-layout: fixed; width: 100%; font-size: 8pt; line-height: 1.2 }
.printout table + table { margin-top: 1.5rem; break-inside: avoid }
.printout tr { break-inside: avoid }
.printout th { padding: 3pt; font-size: inherit; vertical-align: top; white-space: normal; overflow-wrap: anywhere }
.printout thead th:first-child { width: 26%; vertical-align: bottom }
.printout tbody th { color: var(--foreground) }
.printout td { padding: 0; vertical-align: top }

/* These tighten matrix_cells.css, and the badges and tags. */
.printout :global(.inspection) { padding: 0 }
.printout :global(.cell) { gap: 0; padding: 3pt }
.printout :global(.mine), .printout :global(.badge), .printout :global(.tag) { font-size: 8pt }
