.lock, .average-lock { position: relative; z-index: 1; color: var(--muted-foreground) }
:is(.lock, .average-lock)[aria-pressed="true"] { color: #ffd489; background: light-dark(var(--night), #4a3d82) }

.locks {
  flex: none;
  max-height: 7.5rem;
  margin: 0;
  padding: 0.4rem 1rem;
  overflow-y: auto;
  list-style: none;
  font-size: 0.82rem;
  color: var(--on-night);
  background: light-dark(var(--night), #2e2557);
}

li { display: flex; align-items: center; gap: 0.5rem; margin: 0; padding: 0.15rem 0 }
li span { flex: 1; overflow-wrap: anywhere }
li :global(svg), li button { flex: none; color: #ffd489; font-size: inherit }
