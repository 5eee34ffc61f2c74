.recommendation { border-color: var(--ring) }

.goal, .set-aside { overflow-wrap: anywhere }
.pairs b { color: var(--primary-text); font-size: 1.2rem }

.blind-spots { display: grid; grid-template-columns: auto 1fr; align-items: center; gap: 0.5rem; max-width: none }

.empty { max-width: none; padding: 2rem 1.5rem; border: 1px dashed var(--input); border-radius: var(--radius) }
