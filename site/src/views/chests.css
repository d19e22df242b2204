.chests {
  display: grid;
  grid-template-columns: repeat(auto-fit, minmax(9.25rem, 1fr));
  gap: 0.6rem;
  max-height: 11rem;
  margin: -3px;
  padding: 3px;
  overflow-y: auto;
}

.chest {
  display: grid;
  grid-template-columns: auto 1fr;
  gap: 0 0.5rem;
  align-items: center;
  padding: 0.6rem;
  text-align: start;
  overflow-wrap: anywhere;
  background: var(--card);
  border: 1px solid var(--border);
  border-radius: var(--panel-radius);
}

.chest:hover { border-color: var(--primary) }
.chest[aria-pressed="true"] { border-color: var(--primary); box-shadow: 0 0 0 1px var(--primary) }
.chest :global(svg) { grid-row: span 2; width: 1.75rem; height: 1.75rem; color: var(--muted-foreground) }
.chest[aria-pressed="true"] :global(svg) { color: var(--primary-text) }
.chest small { color: var(--muted-foreground) }
.chest small.found { color: var(--side-effect-ink) }

.summary h2 { font-size: 1.5rem }
.summary .alert { margin: 0; overflow-wrap: anywhere }
