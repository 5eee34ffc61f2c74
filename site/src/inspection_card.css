.card { display: grid; gap: 0.875rem }
.card header { display: flex; flex-wrap: wrap; align-items: baseline; justify-content: space-between; gap: 0.25rem 1rem }
.card > :global(*) { margin: 0 }

h3.subject { margin: 0; font-size: 1.2rem; font-weight: 600 }
h3 :global(a) { color: inherit }

.fork { display: grid; grid-template-columns: repeat(auto-fit, minmax(min(100%, 15rem), 1fr)); gap: 0.75rem }

.branch { padding: 0.75rem; border-top: 3px solid var(--tone); border-radius: 0 0 var(--radius) var(--radius); background: var(--tone-soft) }
.branch h4 { margin: 0 0 0.5rem; color: var(--tone-text); font-size: 0.875rem }
.branch ul { display: grid; gap: 0.375rem; margin: 0; padding: 0; list-style: none }
