.edits { padding: 0; gap: 0 }
header, footer, p { padding: 0.85rem 1rem }
header { display: flex; flex-flow: row wrap; align-items: baseline; justify-content: space-between }
footer { border-top: 1px solid var(--border) }
ol { margin: 0; padding: 0; list-style: none; overflow-y: auto }

.edit {
  display: grid;
  grid-template-columns: auto 1fr auto;
  gap: 0.3rem 0.7rem;
  align-items: center;
  margin: 0;
  padding: 0.55rem 1rem;
  border-top: 1px solid var(--border);
}

.edit:hover { box-shadow: inset 3px 0 var(--gold) }
.edit.accepted { background: color-mix(in srgb, var(--accepted) 9%, transparent) }
.edit.rejected .edit-title { color: var(--muted-foreground); text-decoration: line-through }

.what { display: grid; line-height: 1.35; overflow-wrap: anywhere }
.what small { font-size: 0.78rem }
.edit-title { font-weight: 600 }
.victims { color: var(--side-effect-ink) }

.choices { display: flex; align-items: center; gap: 0.35rem }
.gives-accepted[aria-pressed="true"] { color: white; background: var(--accepted) }
.gives-rejected[aria-pressed="true"] { color: white; background: var(--rejected) }

@media screen and (min-width: 74rem) {
  .edits { position: sticky; top: var(--gutter); max-height: calc(100dvh - 3.5rem - 2 * var(--gutter)) }
}
