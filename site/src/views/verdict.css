h2 { display: flex; align-items: center; gap: 0.7rem; margin: 0 0 0.6rem; font-size: 1rem; font-weight: 500; line-height: 1.2 }
h2 strong { font-size: 2.8rem; font-weight: 700; line-height: 1; letter-spacing: -0.03em }

.beside-pitch { display: none }

@media (width < 64rem) {
  .in-panel { display: none }
  .beside-pitch { display: flex; flex: 1 1 10rem; gap: 0.5rem; margin: 0; font-size: 0.85rem }
  .beside-pitch strong { font-size: 2rem }
}
