h3 { flex: 1 1 auto }
section :global(input) { max-width: 10rem }
section :global(tr:has(.pointed)) { --row-background: color-mix(in srgb, var(--gold) 16%, var(--card)) }

.item-name {
  width: max-content;
  max-width: 12rem;
  font-weight: 600;
  text-align: start;
  white-space: normal;
  overflow-wrap: anywhere;
}

.chance { display: inline-block; vertical-align: middle }

.part {
  display: block;
  max-width: 9rem;
  max-height: 3.75em;
  overflow-y: auto;
  font-size: 0.78rem;
  line-height: 1.25;
  text-align: center;
  white-space: normal;
  overflow-wrap: break-word;
}

.part.under { border-top: 1px solid }

.causes { display: inline-flex; align-items: center; gap: 0.2rem }

.change { display: inline-flex; align-items: center; gap: 0.5rem }
.change-text { width: max-content; max-width: 7rem; color: var(--ink); font-weight: 600; white-space: normal }

@media (48rem < width <= 86rem) {
  section :global(:is(td, th):not(:first-child)) { padding-inline: 0.35rem }
  .change :global(.gauge) { display: none }
}
