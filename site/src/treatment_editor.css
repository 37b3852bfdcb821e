form { max-width: 52rem }
.swatches { display: flex; flex-flow: row wrap; gap: .5rem; padding: 0; border: 0 }

.swatches input {
  appearance: none;
  width: 1.75rem;
  height: 1.75rem;
  border: 1px solid var(--tone-edge);
  border-radius: 50%;
  background: var(--tone-solid);
}

.swatches input:checked { box-shadow: 0 0 0 2px var(--card), 0 0 0 4px var(--tone-edge) }
.stage-fields { flex: 1; display: grid; grid-template-columns: 1fr 8rem 6.5rem auto; gap: .5rem; align-items: start }
.stage-fields .input { padding-inline-end: .6rem }
.stage-fields input { width: 100%; min-width: 0 }

@media (width < 40rem) {
  .stage-fields { grid-template-columns: 1fr 1fr auto }
  .stage-fields > :first-child { grid-column: 1 / -1 }
}
