.effect-badge {
  padding: 0.15rem 0.55rem;
  border-radius: 1rem;
  font-size: 0.75rem;
  font-weight: 600;
  white-space: nowrap;
  color: var(--ink);
  background: color-mix(in srgb, var(--tone) 20%, transparent);
}

.edit-number {
  display: inline-grid;
  place-items: center;
  min-width: 1.4rem;
  height: 1.4rem;
  padding: 0 0.25rem;
  font-size: 0.75rem;
  font-weight: 700;
  border-radius: 0.4rem;
  background: light-dark(#e8e5f2, #37324d);
}

.edit-number.accepted { color: white; background: var(--accepted) }
.edit-number.rejected { color: var(--muted-foreground); background: none; outline: 1px dashed; outline-offset: -1px; text-decoration: line-through }

.edit-line { display: flex; flex-wrap: wrap; align-items: center; gap: 0.25rem 0.6rem; margin: 0 }
.edit-line .words { flex: 1 1 10rem; overflow-wrap: anywhere }
