.guide { width: min(42rem, 100% - 2rem); font-size: 0.92rem }
.guide h2 { outline: none }
.guide h3 { margin: 1.2rem 0 0.4rem }
.guide p { margin: 0.5rem 0 }

ul { display: grid; gap: 0.5rem; margin: 0; padding: 0; list-style: none }
li { display: grid; grid-template-columns: 6.5rem 1fr; align-items: start; margin: 0 }
b { display: flex; align-items: center; gap: 0.4rem; color: var(--tactic) }

.keys { display: grid; grid-template-columns: repeat(auto-fill, minmax(11.5rem, 1fr)); gap: 0 1.5rem }
footer { display: flex; justify-content: end; margin-top: 1rem }
