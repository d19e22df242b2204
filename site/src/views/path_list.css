.group { display: grid; gap: 0.35rem }
.kind { font-size: 0.9rem; overflow-wrap: anywhere }
.paths { display: grid; gap: 0.5rem; margin: 0; padding: 0; list-style: none }
li { margin: 0; padding: 0.6rem 0.75rem; border-radius: 0.5rem; background: var(--muted); overflow-wrap: anywhere }

.path { display: flex; flex-wrap: wrap; align-items: center; row-gap: 0.4rem; margin-bottom: 0.3rem }
.hop { display: inline-flex; align-items: center }

.stop {
  padding: 0.15rem 0.5rem;
  font-size: 0.8rem;
  background: var(--card);
  border: 1px solid var(--border);
  border-radius: 0.4rem;
}

.stop.prize { font-weight: 700; border-color: var(--primary) }

/* A pick is shaped as an arrow. */
.pick {
  margin: 0 2px;
  padding: 0.1rem 0.8rem 0.1rem 0.4rem;
  font-size: 0.72rem;
  font-variant-numeric: tabular-nums;
  background: light-dark(#dedbe8, #3d3854);
  clip-path: polygon(0 0, calc(100% - 0.5rem) 0, 100% 50%, calc(100% - 0.5rem) 100%, 0 100%);
}

.pick.changed { font-weight: 700; color: var(--night); background: var(--gold) }
