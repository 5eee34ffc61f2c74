.request { --gap: 0.5rem; margin-bottom: 1.5rem; border-color: var(--ring); overflow-wrap: anywhere }
.request > .row { margin-top: 0.25rem }
.concerned { margin: 0; padding: 0; list-style: none }
