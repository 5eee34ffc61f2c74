@import "stet/look";

@palette { color: #1f5488; gray: cool }

:root { --radius: 0.375rem }

.prose { max-width: 70ch; white-space: pre-line; overflow-wrap: anywhere }
.refusal { margin: 3rem auto; max-width: 36rem }

.sign-in { width: 100%; max-width: 24rem; margin-inline: auto }
.signed-out { visibility: hidden }
.sign-in-again { width: 26rem; border: 0; background: none; box-shadow: none }
.sign-in-again[open] { display: grid; gap: 1rem }
.sign-in-again > .row { order: -1 }
.sign-in-again::backdrop { background: var(--background) }
fieldset[name=code] { display: contents }

/* A cause's or an inspection's short name. */
.tag {
  padding: 0.05em 0.35em;
  border: 1px solid var(--border);
  border-radius: 0.25rem;
  background: var(--muted);
  color: var(--muted-foreground);
  font: 600 0.75rem / 1.5 ui-monospace, monospace;
  white-space: nowrap;
}
