.chain { display: grid; gap: 0; margin: 0; padding: 0; list-style: none }
.chain > li { margin: 0 }
header { display: flex; flex-wrap: wrap; align-items: center; justify-content: space-between; gap: 0.25rem 0.75rem }
h3 { flex: 1 1 8rem; margin: 0; font-size: 1rem }

.checkpoint { padding: 0.75rem 1rem; border: 1px solid var(--border); border-radius: var(--radius); background: var(--muted) }
.checkpoint.disputed { border-color: var(--destructive) }
.counted { font-size: 1.15rem; font-variant-numeric: tabular-nums }
.readings { display: flex; flex-wrap: wrap; gap: 0.15rem 1.5rem; margin: 0.25rem 0 0; font-size: 0.92rem }
.readings > div { display: flex; align-items: baseline; gap: 0.5rem }
.readings dt { margin: 0; color: var(--muted-foreground); font: inherit }
.readings dd { margin: 0 }

/* The line behind the icon joins the weighing above to the one below. */
.work { position: relative; display: grid; grid-template-columns: auto 1fr; align-items: center; gap: 0.85rem; padding: 1rem }
.work::before { content: ""; position: absolute; inset-block: 0; inset-inline-start: calc(2.125rem - 1px); width: 2px; background: var(--stage) }
.work > :global(.stage-icon) { position: relative; color: var(--background); background: var(--stage) }
.work p { margin: 0.15rem 0 0; font-size: 0.92rem }

.chain .decision { margin: 0.5rem 0 0; padding: 0.4rem 0.6rem; border-radius: 6px; background: var(--warning-soft); font-size: 0.92rem; overflow-wrap: anywhere }
