.strip p { display: flex; flex-wrap: wrap; justify-content: space-between; gap: 0 0.5rem; margin: 0 0 0.3rem; font-size: 0.92rem }
.line { position: relative; height: 1.75rem; border-radius: 4px; background: var(--secondary); print-color-adjust: exact }
.normal { position: absolute; inset-block: 0; background: color-mix(in srgb, var(--stage) 22%, transparent) }
.dot { position: absolute; inset-block-start: 0.45rem; width: 0.85rem; height: 0.85rem; margin-inline-start: -0.425rem; border: 1px solid var(--card); border-radius: 50%; background: var(--stage) }
.dot.unusual { rotate: 45deg; border-radius: 2px; background: var(--destructive) }
.axis { display: flex; justify-content: space-between; margin-block-start: -0.75rem; color: var(--muted-foreground); font-size: 0.8rem }
