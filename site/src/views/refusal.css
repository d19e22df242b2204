.refusal { width: min(42rem, 100vw - 1.5rem); max-width: none; overflow-wrap: anywhere }
h2 { display: flex; align-items: center; gap: 0.5rem; outline: none }
h2 :global(svg) { flex: none; width: 1.5rem; height: 1.5rem; color: var(--rejected) }
.breach, .roll { display: grid; gap: 0.5rem }
.roll + .roll { margin-top: 0.25rem; padding-top: 0.75rem; border-top: 1px solid var(--border) }
.rest { padding: 0.6rem 0.75rem; border: 1px dashed var(--border); border-radius: 0.5rem }
footer { justify-content: end }
footer button { height: auto; white-space: normal }

.way-out {
  padding: 0.75rem;
  border-radius: 0.5rem;
  background: color-mix(in srgb, var(--accepted) 12%, transparent);
}

ul { display: grid; gap: 0.4rem; margin: 0; padding: 0 }
.way-out ul { margin-top: 0.5rem }
