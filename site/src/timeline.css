.timeline {
  display: flex;
  flex-wrap: nowrap;
  align-items: flex-start;
  border: 1px solid var(--border);
  border-radius: var(--radius);
  background: var(--card);
  font-variant-numeric: tabular-nums;
  isolation: isolate;
}

@media screen {
  .timeline { overflow: auto; max-height: max(24rem, 100dvh - var(--look-bars) - var(--above-timeline, 11rem) - var(--notice-height, 0rem)) }
  :is(.stylist, .chairs) .hour { display: none }
}

header {
  position: sticky;
  top: 0;
  z-index: 3;
  display: grid;
  align-content: center;
  height: 3.5rem;
  padding-inline: .75rem;
  border-bottom: 1px solid var(--border);
  background: var(--card);
}

header > * { overflow: hidden; white-space: nowrap; text-overflow: ellipsis }
header small { color: var(--muted-foreground) }
.track { position: relative }
.track > div { position: absolute; left: 0; width: 100% }

.ruler { position: sticky; left: 0; z-index: 4; flex: 0 0 3.25rem; background: var(--card) }
.hour { padding: .15rem .5rem; box-shadow: 0 -1px var(--border); color: var(--muted-foreground); font-size: .75rem; text-align: end }

.stylist { flex-basis: 0; min-width: var(--least-width); border-left: 1px solid var(--border) }
.stylist .track { background: var(--secondary) }
.shift { background: var(--card) }
.hour-line { height: 1px; background: var(--border); pointer-events: none }

.now { z-index: 2; pointer-events: none }
.now i { position: absolute; height: 2px; background: var(--primary-text) }
.now .arrow { top: -6px; width: 8px; height: 14px; clip-path: polygon(0 0, 100% 50%, 0 100%) }
.now .far { right: 0; scale: -1 1 }

/* The label stays on top of a client who waits through it. */
.absence span { position: relative; z-index: 2; overflow: hidden; padding-inline: .3rem; line-height: 22px; border-radius: 4px; background: var(--accent) }

.absence button {
  justify-content: end;
  align-items: start;
  display: flex;
  width: 100%;
  height: 100%;
  min-height: 0;
  padding: 0 .5rem;
  overflow: hidden;
  border-radius: 0;
  background: var(--accent);
  color: var(--muted-foreground);
  font-size: .75rem;
}

.appointment { z-index: 1; padding: 0 3px 1px }

.stages {
  display: flex;
  flex-direction: column;
  align-items: stretch;
  gap: 0;
  width: 100%;
  min-height: 0;
  height: 100%;
  overflow: hidden;
  border: 1px solid var(--tone-edge);
  border-radius: 7px;
  text-align: start;
}

.marked .stages { outline: 3px solid var(--primary-text); box-shadow: 0 4px 16px #0004 }
.stage { flex-basis: 0; min-height: 0 }

/* A caption fills its stage, but the heading in the first one fills the whole card. */
.stages, .stage + .stage { position: relative }
.caption { position: absolute; inset: 0 .4rem; overflow: hidden; font-size: .75rem; line-height: 15px }
.caption > * { display: block; overflow: hidden; white-space: nowrap; text-overflow: ellipsis }
.caption > :first-child { margin-top: 1px }
.heading { z-index: 1; color: var(--tone-ink) }
.heading b { font-weight: 600; font-size: .8rem }

/* A part of a visit has a heavy edge, which shows even if there's no room for its number. */
.in-visit { container-type: inline-size }
.in-visit .stages { border-left: 4px solid var(--tone-ink) }
.part-number { float: right; margin-left: .2rem; padding-inline: .25rem; border-radius: 4px; background: var(--tone-ink); color: var(--card); font-size: .68rem; font-weight: 600 }
.part-number + b { margin-top: 1px }
@container (width < 5.5rem) { .caption > .part-number { display: none } }

.chairs { flex: 0 0 5rem; border-left: 1px solid var(--border) }
.chair-use { container-type: size; display: grid; grid-template: 100% / 1fr 1.6rem; color: var(--muted-foreground); font-size: .72rem }
.chair-use span { order: 1; place-self: center }
.chair-use i { background: color-mix(in oklch, var(--primary-text) 22%, transparent) }
.chair-use.full { color: var(--primary-text); font-weight: 700 }
.chair-use.full i { background: color-mix(in oklch, var(--primary-text) 70%, transparent) }

/* A number that would be cut in half is left out. */
@container (height < 15px) { .chair-use span { opacity: 0 } }

/* Columns that don't fit across the paper go on below. The zoom fits eight hours on the first sheet. */
@media print {
  .timeline { flex-wrap: wrap; gap: 1rem .5rem; border: 0; zoom: .8 }
  .ruler { display: none }
  .stylist, .chairs { margin-left: 3.25rem; border: 1px solid var(--border); break-inside: avoid }
  .stylist { min-width: min(var(--least-width), 100% - 3.25rem) }
  .piece { contain: size; overflow-y: clip }
  .track > .hour { left: -3.25rem; width: 3.25rem; padding-left: 0; font-size: .85rem }
  header { position: static; height: auto; min-height: 3.5rem }

  /* Paper can't be opened, so a long name wraps, unless its card has just one line. */
  header b { white-space: normal; overflow-wrap: anywhere }
  .heading b { font-size: .9rem }
  .heading b:not(:last-child) { white-space: normal; overflow-wrap: anywhere; background: var(--tone-solid) }
}
