.item-name { max-width: 14rem; font-weight: 600; text-align: start; white-space: normal; overflow-wrap: break-word }
.chance { display: inline-block; max-width: 11rem; white-space: normal; overflow-wrap: break-word }

.causes { display: inline-flex; align-items: center; gap: 0.2rem }

.change { display: inline-flex; align-items: center; gap: 0.5rem }
.change-text { color: var(--ink); font-weight: 600 }
