.finder { --above-timeline: 14rem; display: grid; grid-template-columns: 26rem minmax(0, 1fr); gap: 1.5rem; align-items: start }
.stack { --gap: .6rem }
.offers { display: grid; gap: .4rem; margin: 0 -3px; padding: 3px; list-style: none; overflow: auto; max-height: max(20rem, 100dvh - 21rem) }
.offers li { margin: 0; border: 1px solid var(--border); border-radius: var(--radius); background: var(--card) }
.offers .previewed { border-color: var(--primary-text); background: var(--selected) }

.offer {
  display: grid;
  grid-template-columns: 3.4rem 1fr auto;
  gap: 0 .5rem;
  align-content: center;
  align-items: center;
  width: 100%;
  min-height: 3.4rem;
  padding: .35rem .8rem;
  text-align: start;
}

.offer b { grid-column: 1; font-size: 1.15rem; font-variant-numeric: tabular-nums }
.offer .badge { grid-area: 1 / 3 }
.offer .aside { grid-column: 2 / -1 }
.offer small { display: block; color: var(--muted-foreground) }

@media (width < 66rem) {
  .finder { grid-template-columns: minmax(0, 1fr) }
  .offers { max-height: none }
}
