.waterfall { display: grid; gap: 0.85rem; margin-inline: 0; print-color-adjust: exact }
.step { display: grid; grid-template-columns: 1fr auto; gap: 0.2rem 1rem; font-size: 0.92rem }
.track { position: relative; grid-column: 1 / -1; height: 1.35rem; border-radius: 4px; background: var(--secondary) }
.bar { position: absolute; inset-block: 0; border-radius: 4px; background: var(--stage, var(--chart-1)) }
.band, .band-key { height: 0.45rem; border: 2px solid var(--foreground); border-block-start: 0 }
.band { position: absolute; inset-block-end: -0.45rem }
.band-key { display: inline-block; width: 1.5rem; margin-inline-end: 0.5rem }
figcaption { color: var(--muted-foreground); font-size: 0.85rem }
