.overview { display: grid; grid-template-columns: minmax(0, 2fr) minmax(0, 1fr); align-items: start; gap: 2rem 2.5rem; margin-top: 2rem }
.overview > div { display: grid; grid-template-columns: minmax(0, 1fr); gap: 2rem }

.overview section > header { min-height: 0 }
.overview section > header > .ghost { margin-block: -0.25rem }

.alert { max-width: none; margin-bottom: 1.5rem }

.causes { display: grid; gap: 0.625rem; padding: 0; list-style: none }
.causes small { display: block; padding-inline-start: 2.1rem }

@media (max-width: 56rem) { .overview { grid-template-columns: minmax(0, 1fr) } }
