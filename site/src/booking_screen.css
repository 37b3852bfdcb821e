.treatment-tiles { display: grid; grid-template-columns: repeat(auto-fill, minmax(min(20rem, 100%), 1fr)); gap: .75rem }

.treatment-tiles button {
  display: grid;
  justify-content: start;
  gap: .2rem;
  padding: 1rem;
  border: 1px solid var(--tone-solid);
  border-radius: var(--radius);
  background: var(--tone-stripe);
  text-align: start;
}

.treatment-tiles button:hover { border-color: var(--tone-ink) }
.treatment-tiles b { font: 600 1.25rem var(--font-heading); color: var(--tone-ink) }
