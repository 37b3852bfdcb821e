.treatment { display: grid; grid-template-columns: 18rem 1fr auto; gap: .5rem 1rem; align-items: center }
h2, .treatment > * { margin: 0 }

@media (width < 60rem) {
  .treatment { grid-template-columns: 1fr auto }
  .bar { grid-area: 2 / 1 / 3 / 3 }
}
