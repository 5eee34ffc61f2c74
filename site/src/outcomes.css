.outcome {
  display: flex;
  align-items: center;
  gap: 0.625rem;
  width: 100%;
  padding: 0.5rem 0.75rem;
  border: 1px solid var(--border);
  border-radius: var(--radius);
}

.outcome:has(:checked) { border-color: var(--tone); background: var(--tone-soft) }
.outcome.shown { border-color: transparent; background: var(--tone-soft) }
.outcome b { font-weight: 600 }
.outcome span { margin-inline-start: auto; font-weight: 400; text-align: end }
