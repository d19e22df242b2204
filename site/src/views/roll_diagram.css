figure { display: block; margin: 0 }
figcaption { margin-top: 0.5rem; color: inherit }
.side-label { margin-bottom: 0.3rem; font-size: 0.85rem; font-weight: 600 }
.kinds { display: flex; flex-wrap: wrap; gap: 0.35rem; margin-bottom: 0.75rem }
.kinds button { height: auto; min-height: 1.9rem; white-space: normal; overflow-wrap: anywhere }
.kinds [aria-pressed="true"] { color: var(--primary-text); border-color: var(--primary); box-shadow: 0 0 0 1px var(--primary) }
.legend { display: flex; flex-wrap: wrap; gap: 0.35rem }

.strip { position: relative; overflow: hidden; border-radius: 0.5rem 0.5rem 0 0; background: var(--muted) }
.strip.lower { border-radius: 0 0 0.5rem 0.5rem }

.band {
  position: absolute;
  display: grid;
  place-items: center;
  container-type: size;
  overflow: hidden;
  font-size: 0.75rem;
  font-weight: 600;
  line-height: 1.15;
  text-align: center;
  color: #1c1630;
  background: var(--tone);
  box-shadow: inset 0 0 0 0.75px var(--card);
  cursor: pointer;
}

.other { --tone: light-dark(#453b70, #3f3668) }
.band.other { color: var(--on-night); cursor: default }
.band.pointed { filter: brightness(1.12) }
.band span { max-width: calc(100cqw - 4px); max-height: 100cqh; overflow: hidden; text-overflow: ellipsis }

@container (max-width: 50px) {
  .band:not(.other) span { writing-mode: vertical-rl; max-height: calc(100cqh - 2px); font-size: 0.66rem; line-height: 1 }
  .band.other span { white-space: nowrap }
}

@container (max-width: 24px) {
  .band span { opacity: 0 }
}

svg { display: block; width: 100%; height: 52px }
path { fill: var(--tone); fill-opacity: 0.45; stroke: var(--card); vector-effect: non-scaling-stroke }
path.pointed { fill-opacity: 0.9 }

@media (prefers-reduced-motion: no-preference) {
  .band { transition: left 0.35s, width 0.35s }
  path { transition: d 0.35s }
}
