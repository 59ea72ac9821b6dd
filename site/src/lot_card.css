.lot-card { display: flex; flex-direction: column; gap: 0.6rem; color: inherit; text-decoration: none }
.lot-card:hover { border-color: var(--primary-text) }
.line { display: flex; align-items: baseline; justify-content: space-between; gap: 0.75rem; overflow-wrap: anywhere }
h3 { margin: 0; font-size: 1.2rem; white-space: nowrap }
.route { display: grid; grid-template-columns: repeat(3, minmax(0, 1fr)); gap: 0.3rem; margin-block-start: auto; font-size: 0.85rem }
.route > span { padding-block-start: 0.25rem; border-block-start: 5px solid var(--border); color: var(--muted-foreground); overflow-wrap: anywhere }
.route > .reached { border-color: var(--stage); color: var(--stage) }
.next { width: 100% }
