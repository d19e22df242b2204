.effect-badge {
  padding: 0.15rem 0.55rem;
  border-radius: 1rem;
  font-size: 0.75rem;
  font-weight: 600;
  white-space: nowrap;
  color: var(--ink);
  background: color-mix(in srgb, var(--tone) 20%, transparent);
}

.edit-number {
  display: inline-grid;
  place-items: center;
  min-width: 1.4rem;
  height: 1.4rem;
  padding: 0 0.25rem;
  font-size: 0.75rem;
  font-weight: 700;
  border-radius: 0.4rem;
  background: light-dark(#e8e5f2, #37324d);
}

.edit-number.accepted { color: white; background: var(--accepted) }
.edit-number.rejected { color: var(--muted-foreground); background: none; outline: 1px dashed; outline-offset: -1px; text-decoration: line-through }

.edit-line { display: flex; flex-wrap: wrap; align-items: center; gap: 0.25rem 0.6rem; margin: 0 }
.edit-line .words { flex: 1 1 10rem; overflow-wrap: anywhere }

.gauge {
  position: relative;
  flex: none;
  width: var(--gauge-width, 4rem);
  height: 1rem;
  background: linear-gradient(var(--muted-foreground) 0 0) center / 1px 100% no-repeat;
}

.gauge span { position: absolute; inset: 3px auto 3px 50%; background: var(--tone); border-radius: 0 3px 3px 0 }
.gauge .falls { inset: 3px 50% 3px auto; border-radius: 3px 0 0 3px }
