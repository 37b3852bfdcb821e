.stage-bar { display: flex; margin: 0; padding: 0; list-style: none }

li {
  position: relative;
  container-type: inline-size;
  display: grid;
  align-content: center;
  height: 2.9rem;
  margin: 0;
  border-block: 1px solid var(--tone-edge);
  border-inline-start: 1px solid var(--tone-edge);
  font-size: .78rem;
  line-height: 1.3;
}

li:first-child { border-start-start-radius: 8px; border-end-start-radius: 8px }
li:last-child { border-start-end-radius: 8px; border-end-end-radius: 8px; border-inline-end: 1px solid var(--tone-edge) }
li > * { padding-inline: .5rem .1rem; overflow: hidden; white-space: nowrap; text-overflow: ellipsis }
b { font-weight: 600 }

/* A stage that's too short for its words still has its tooltip. */
@container (width < 2.8rem) { li > * { opacity: 0 } }
