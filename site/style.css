@import "stet/look";

/* The build works out the page's colors from this one. */
@palette { color: #8c3a62; gray: warm }

:root {
  --radius: 10px;
  --font-heading: "Iowan Old Style", "Palatino Linotype", Palatino, Georgia, "Liberation Serif", serif;
}

h1 { font-size: 2rem; font-weight: 600 }
h2 { font-size: 1.35rem; font-family: var(--font-heading) }

.brand, .wordmark { font: 600 1.25rem/1.15 var(--font-heading); color: var(--primary-text) }
.wordmark { display: flex; gap: .5rem; align-items: center; justify-content: center }
.entrance { max-width: 28rem; padding-top: 12vh }
.account-link { color: inherit; text-decoration: none; flex-wrap: nowrap }
.account-link small { display: block; color: var(--muted-foreground) }
.pair { display: grid; grid-template-columns: repeat(2, minmax(0, 1fr)); gap: 1rem }
.short-form { width: 100%; max-width: 32rem }

.sign-in { width: 100%; max-width: 24rem; margin-inline: auto }
.signed-out { visibility: hidden }
.sign-in-again { width: 26rem; border: 0; background: none; box-shadow: none }
.sign-in-again[open] { display: grid; gap: 1rem }
.sign-in-again > .row { order: -1 }
.sign-in-again::backdrop { background: var(--background) }

/* A treatment's color is a hue, from which its stages get their fills wherever they're drawn. */
.tone-rose { --hue: 0 }
.tone-copper { --hue: 48 }
.tone-honey { --hue: 88 }
.tone-sage { --hue: 140 }
.tone-teal { --hue: 190 }
.tone-sky { --hue: 245 }
.tone-violet { --hue: 305 }
.tone-slate { --hue: 260; --chroma: .02 }

[class*="tone-"] {
  --tone-solid: light-dark(oklch(.85 var(--chroma, .08) var(--hue)), oklch(.44 var(--chroma, .08) var(--hue)));
  --tone-edge: light-dark(oklch(.7 var(--chroma, .1) var(--hue)), oklch(.6 var(--chroma, .1) var(--hue)));
  --tone-stripe: light-dark(oklch(.945 .025 var(--hue)), oklch(.29 .03 var(--hue)));
  --tone-ink: light-dark(oklch(.28 .06 var(--hue)), oklch(.97 .015 var(--hue)));
}

.stage-working { color: var(--tone-ink); background: var(--tone-solid); print-color-adjust: exact }

.stage-waiting {
  color: var(--muted-foreground);
  background: repeating-linear-gradient(135deg, var(--card) 0 5px, var(--tone-stripe) 5px 9px);
  print-color-adjust: exact;
}

.date-picker { --gap: .35rem; flex-wrap: nowrap }
.date-picker input { width: 9.5rem }
@media print { .date-picker { display: none } }

.wishes { align-items: end }
.wishes label { flex: 1 1 9rem; max-width: 16rem }

/* Each part of a visit has a line to itself. */
.part-fields { display: contents }
.part-fields.several { display: flex; flex-basis: 100%; align-items: end; gap: inherit }
.part-fields.several label { min-width: 0 }

/* The timeline takes the whole width, and whatever height is left. */
main:has(> .timeline) { max-width: none }
main:has(.right-now) { --above-timeline: 18rem }
main:has(.rebooking-notice) { --notice-height: 4rem }
.right-now dd:first-of-type { font: 600 1.4rem var(--font-heading) }

@media (width < 40rem) {
  .wishes label { flex-basis: 6rem }
  .date-picker, .date-picker input { flex-grow: 1 }
  .right-now { display: grid; grid-template-columns: repeat(3, minmax(0, 1fr)); gap: .5rem }
  .right-now dd:first-of-type { font-size: 1.05rem }
}
