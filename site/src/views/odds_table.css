h3 { flex: 1 1 auto }
section :global(input) { max-width: 10rem }
section :global(tr:has(.pointed)) { --row-background: color-mix(in srgb, var(--gold) 16%, var(--card)) }

.item-name {
  width: max-content;
  max-width: 12rem;
  font-weight: 600;
  text-align: start;
  white-space: normal;
  overflow-wrap: anywhere;
}

.chance { display: inline-block; vertical-align: middle }

/* A long one ends in an ellipsis, and the item's sheet has it whole. */
.part {
  display: -webkit-box;
  -webkit-box-orient: vertical;
  -webkit-line-clamp: 3;
  max-width: 9rem;
  overflow: hidden;
  font-size: 0.78rem;
  line-height: 1.25;
  text-align: center;
  white-space: normal;
  overflow-wrap: break-word;
}

.part.under { border-top: 1px solid }

.causes { display: inline-flex; align-items: center; gap: 0.2rem }

.change { display: inline-flex; align-items: center; gap: 0.5rem }
.change-text { width: max-content; max-width: 7rem; color: var(--ink); font-weight: 600; white-space: normal }

@media (48rem < width <= 86rem) {
  section :global(:is(td, th):not(:first-child)) { padding-inline: 0.35rem }
  .change :global(.gauge) { display: none }
}

/* On a phone each row is a card, of three lines: the item, its chances, and the change with its causes. */
@media (width <= 48rem) {
  section :global(tbody tr:has(.item-name)) {
    display: grid;
    grid-template:
      "item item item effect effect lock"
      "live proposed proposed proposed merged merged"
      "change change causes causes causes causes"
      / 28fr 12fr 14fr 11fr 25fr 10fr;
    gap: 0.1rem 0.25rem;
    align-items: center;
    padding: 0.4rem 0;
  }

  section :global(td[data-label]) { display: flex; flex-wrap: wrap; align-items: center; gap: 0 0.3rem; width: auto; min-width: 0; margin: 0; padding: 0 }
  section :global(td[data-label]::before) { flex: none; width: auto; margin: 0; font-size: 0.75rem }
  section :global(td:is([data-label="Effect"], [data-label="Change"], [data-label^="Lock"])::before) { content: none }
  section :global(td[data-label="Caused by"]:not(:has(.edit-number))::before) { content: none }

  section :global(td[data-label="Item"]) { grid-area: item }
  section :global(td[data-label="Effect"]) { grid-area: effect; justify-content: end }
  section :global(td[data-label^="Lock"]) { grid-area: lock; justify-content: end }
  section :global(td[data-label="Live"]) { grid-area: live }
  section :global(td[data-label="Proposed"]) { grid-area: proposed }
  section :global(td[data-label="Merged"]) { grid-area: merged; justify-content: end }
  section :global(td[data-label="Change"]) { grid-area: change }
  section :global(td[data-label="Caused by"]) { grid-area: causes; justify-content: end }

  .item-name, .chance { max-width: 100%; white-space: normal; overflow-wrap: anywhere }
  .causes { flex-wrap: wrap }
  .change { --gauge-width: 3rem; overflow: hidden }
  .change-text { flex: none; max-width: min(7rem, 100%) }
}
