.stage-times { margin: 0; padding: 0; overflow: hidden; border: 1px solid var(--tone-edge); border-radius: var(--radius) }
.stage-times li { display: grid; grid-template-columns: 6rem 1fr auto; gap: .5rem; margin: 0; padding: .6rem .75rem }
.stage-times span { font-variant-numeric: tabular-nums }
.changes { padding-top: 1rem; border-top: 1px solid var(--border) }
