.masthead { display: flex; flex-wrap: wrap; align-items: center; gap: 0.5rem 1.6rem; padding: 0.8rem 0 0.8rem var(--gutter) }
h1 { margin: 0; font-size: 1.35rem; letter-spacing: -0.02em }

.fixture { display: flex; align-items: center; gap: 0.6rem }
.fixture input { width: 10rem }
.fixture select { width: 13rem }
.fixture input, .fixture select { min-width: 0; font-weight: 600 }

nav { display: flex; gap: 0.3rem; margin-left: auto }

@media (width < 70rem) {
  nav span { display: none }
}

@media (width < 40rem) {
  .masthead { column-gap: 0 }
  h1 { font-size: 1.15rem }
  nav { gap: 0 }
  .fixture { order: 1; flex-basis: 100%; min-width: 0 }
  .fixture input { flex: 2; width: 0 }
  .fixture select { flex: 3; width: 0 }
}
