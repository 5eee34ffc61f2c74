@import "stet/look";

@palette { color: #1f5488; gray: cool }

:root { --radius: 0.375rem }

.list > li { align-items: center; column-gap: 0.75rem }
.prose { max-width: 70ch; white-space: pre-line; overflow-wrap: anywhere }
h1, h2 { overflow-wrap: anywhere }
.refusal { margin: 3rem auto; max-width: 36rem }

.sign-in { width: 100%; max-width: 24rem; margin-inline: auto }
.signed-out { visibility: hidden }
.sign-in-again { width: 26rem; border: 0; background: none; box-shadow: none }
.sign-in-again[open] { display: grid; gap: 1rem }
.sign-in-again > .row { order: -1 }
.sign-in-again::backdrop { background: var(--background) }
fieldset[name=code] { display: contents }

/* A cause's or an inspection's short name. */
.tag {
  padding: 0.05em 0.35em;
  border: 1px solid var(--border);
  border-radius: 0.25rem;
  background: var(--muted);
  color: var(--muted-foreground);
  font: 600 0.75rem / 1.5 ui-monospace, monospace;
  white-space: nowrap;
}

/* Each prediction keeps its color everywhere. Amber is kept for disputes, and red for ruling out. */
.positive { --tone: light-dark(#0d8a7d, #3cc5b4); --tone-soft: light-dark(#d9f4ef, #123a36); --tone-text: light-dark(#09594f, #8fe5d9) }
.negative { --tone: light-dark(#6d4bc4, #a78bfa); --tone-soft: light-dark(#ebe5fb, #2e2552); --tone-text: light-dark(#4c2f9c, #cfc2fc) }
.neither, .inconclusive { --tone: var(--input); --tone-soft: var(--secondary); --tone-text: var(--foreground) }

/* A prediction that has yet to be agreed, or an inspection that waits for another. */
.badge.awaiting { outline: 1px dashed var(--input); outline-offset: -1px; background: none; color: var(--muted-foreground) }

/* A tag and then a title. */
.subject { display: flex; align-items: baseline; gap: 0.5rem; font-weight: 500; overflow-wrap: anywhere }
.ruled-out > :not(.tag) { color: var(--muted-foreground); text-decoration: line-through }
