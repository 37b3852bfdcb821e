@import "stet/look";

/* The build works out the page's colors from this one. */
@palette { color: #8c3a62; gray: warm }

:root {
  --radius: 10px;
  --font-heading: "Iowan Old Style", "Palatino Linotype", Palatino, Georgia, "Liberation Serif", serif;
}

h1 { font-size: 2rem; font-weight: 600 }
h2 { font-size: 1.3rem }

.brand, .wordmark { font: 600 1.25rem/1.15 var(--font-heading); color: var(--primary-text) }
.wordmark { display: flex; gap: .5rem; align-items: center; justify-content: center }
.entrance { max-width: 28rem; padding-top: 12vh }
.account-link { color: inherit; text-decoration: none; flex-wrap: nowrap }
.account-link small { display: block; color: var(--muted-foreground) }
.short-form { width: 100%; max-width: 32rem }

.sign-in { width: 100%; max-width: 24rem; margin-inline: auto }
.signed-out { visibility: hidden }
.sign-in-again { width: 26rem; border: 0; background: none; box-shadow: none }
.sign-in-again[open] { display: grid; gap: 1rem }
.sign-in-again > .row { order: -1 }
.sign-in-again::backdrop { background: var(--background) }
