.item-name { font-weight: 600 }
.chance { display: inline-block; max-width: 11rem; white-space: normal; overflow-wrap: break-word }

.causes { display: inline-flex; align-items: center; gap: 0.2rem }

.change { display: inline-flex; align-items: center; gap: 0.5rem }
.change-text { color: var(--ink); font-weight: 600 }

.gauge {
  position: relative;
  width: 4rem;
  height: 1rem;
  background: linear-gradient(var(--muted-foreground) 0 0) center / 1px 100% no-repeat;
}

.gauge span { position: absolute; inset: 3px auto 3px 50%; background: var(--tone); border-radius: 0 3px 3px 0 }
.gauge .falls { inset: 3px 50% 3px auto; border-radius: 3px 0 0 3px }
