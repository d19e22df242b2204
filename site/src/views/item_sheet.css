.item-sheet { width: min(42rem, 100vw); max-width: none; overflow-wrap: anywhere }
header { display: flex; flex-direction: row; align-items: center; justify-content: space-between }
h2 { font-size: 1.5rem }
h2 small { font-size: 1rem; font-weight: 400 }
h3 { padding-top: 0.5rem }

.versions { display: grid; grid-template-columns: repeat(auto-fit, minmax(9rem, 1fr)); gap: 0.75rem }
.version, .average { padding: 0.5rem 0.85rem 0.75rem; border: 1px solid var(--border); border-radius: var(--panel-radius) }
:is(.version, .average) p { margin: 0 }
.label { display: flex; align-items: center; justify-content: space-between; height: 1.9rem; color: var(--muted-foreground) }
.headline { font-size: 1.6rem; font-weight: 700; line-height: 1.2 }
.exact { font-size: 0.75rem; color: var(--muted-foreground) }
details { margin: 0; padding: 0; border: 0; font-size: 0.75rem }

.shares, .other-causes, .count-causes { display: grid; gap: 0.5rem; padding: 0; list-style: none }
.amount { display: inline-flex; align-items: center; gap: 0.5rem; margin-left: auto; font-variant-numeric: tabular-nums; --gauge-width: 7rem }
.total { display: flex; margin: 0; padding-top: 0.5rem; font-weight: 700; border-top: 1px solid var(--border) }
