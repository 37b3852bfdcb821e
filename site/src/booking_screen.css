/* The day is beside the treatments if there's room, and otherwise under them and their button. */
.request { align-items: start }
.treatments { flex: 1 1 24rem; max-width: 35rem }
.when { flex: 1 1 29rem }
.add-part { flex-basis: 100% }

.treatment-tiles { display: grid; grid-template-columns: repeat(auto-fill, minmax(min(20rem, 100%), 1fr)); gap: .75rem }

.treatment-tiles button {
  display: grid;
  justify-content: start;
  gap: .2rem;
  padding: 1rem;
  border: 1px solid var(--tone-solid);
  border-radius: var(--radius);
  background: var(--tone-stripe);
  text-align: start;
}

.treatment-tiles button:hover { border-color: var(--tone-ink) }
.treatment-tiles b { font: 600 1.25rem var(--font-heading); color: var(--tone-ink) }
