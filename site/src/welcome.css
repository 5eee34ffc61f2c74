.welcome {
  display: grid;
  grid-template-columns: repeat(auto-fit, minmax(min(100%, 22rem), 1fr));
  place-content: center;
  align-items: center;
  gap: 2rem 4rem;
  max-width: 62rem;
  min-height: 100dvh;
  margin-inline: auto;
  padding: 1.5rem;
}

.pitch { display: grid; gap: 0.75rem }
.pitch > * { margin: 0 }
.pitch > :global(svg) { width: 3rem; height: 3rem; color: var(--primary-text) }
h1 { font-size: clamp(1.75rem, 5vw, 2.5rem) }
p { color: var(--muted-foreground); font-size: 1.125rem }
ol { display: grid; gap: 0.5rem; padding-inline-start: 1.25rem; list-style: decimal }
li::marker { color: var(--primary-text); font-weight: 600 }
