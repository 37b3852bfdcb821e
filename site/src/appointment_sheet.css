.stage-times { margin: 0; padding: 0; overflow: hidden; border: 1px solid var(--tone-edge); border-radius: var(--radius) }
.stage-times li { display: grid; grid-template-columns: 6rem 1fr auto; gap: .5rem; margin: 0; padding: .6rem .75rem }
.stage-times span { font-variant-numeric: tabular-nums }
.changes { padding-top: 1rem; border-top: 1px solid var(--border) }

h3 { margin-bottom: -.5rem; font-size: .9rem }
.visit-parts { display: grid; gap: .3rem; margin: 0; padding: 0; list-style: none }
.visit-parts li { display: grid; gap: .3rem; margin: 0 }
.visit-parts small { padding-inline: 1rem }

.visit-parts button {
  display: grid;
  grid-template-columns: 6rem 1fr;
  gap: .5rem;
  padding: .6rem .75rem;
  border: 1px solid var(--tone-edge);
  border-left: 4px solid var(--tone-ink);
  border-radius: var(--radius);
  font-variant-numeric: tabular-nums;
  white-space: normal;
  text-align: start;
}

.visit-parts [aria-current] { color: var(--tone-ink); background: var(--tone-solid) }
