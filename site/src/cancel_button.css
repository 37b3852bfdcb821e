/* The question may be drawn inside a table's cell, whose text doesn't wrap. */
.cancel-choices, .cancel-choices button { --gap: .75rem; width: 100%; white-space: normal; text-align: start }
.cancel-choices button:has(small) { display: grid; justify-content: start; justify-items: start; gap: .1rem; height: auto; padding: .7rem 1rem }
.cancel-choices small { color: var(--muted-foreground); font-weight: 400 }
