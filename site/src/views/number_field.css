.number-field { grid-column: 2 / -1; display: flex; flex-flow: row wrap; align-items: center; gap: 0.25rem 0.6rem }
label { display: flex; align-items: center; gap: 0.4rem; margin: 0; font-size: 0.78rem; font-weight: 400; color: var(--muted-foreground) }
input { width: calc(10ch + 1.25rem); height: 1.6rem; min-height: 0; padding: 0 0.4rem; color: var(--foreground); font-variant-numeric: tabular-nums }
small { margin: 0; font-size: 0.78rem }
.objection { flex-basis: 100%; line-height: 1.35; overflow-wrap: anywhere }
