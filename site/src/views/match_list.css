ul { max-height: 21.4rem; margin: 0; padding: 0; overflow-y: auto; list-style: none; outline: none }
li { display: flex; align-items: center; gap: 0.3rem; min-height: 2.5rem; margin: 0; border-bottom: 1px solid var(--border) }
label { display: flex; flex: 1; align-items: center; align-self: stretch; gap: 0.6rem; min-width: 0; margin: 0; padding-left: 3px }
input { flex: none }
select { flex: none; width: auto; margin-left: 0.3rem }
small { white-space: nowrap; font-variant-numeric: tabular-nums }
.shortfall { margin: 0 }

/* On a phone, the count goes under the name to leave that some room. A tap on it still ticks. */
@media (width < 40rem) {
  li { display: grid; grid-template-columns: minmax(0, 1fr) repeat(3, auto); padding-block: 0.2rem }
  label { grid-area: 1 / 1; padding-bottom: 1.3rem }
  small { grid-area: 1 / 1; align-self: end; padding-left: 1.85rem; pointer-events: none }
}
