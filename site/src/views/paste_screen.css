.source { gap: 0.6rem; --code-min-height: 24rem; --code-max-height: 24rem }

.reading { margin: 0; padding: 0.45rem 0.75rem; border-radius: 0.5rem; background: var(--muted); overflow-wrap: anywhere }
.reading.valid { background: color-mix(in srgb, var(--accepted) 14%, transparent) }
.reading.invalid { font-weight: 600; background: color-mix(in srgb, var(--rejected) 18%, transparent) }
