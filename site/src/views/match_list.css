ul { max-height: 21.4rem; margin: 0; padding: 0; overflow-y: auto; list-style: none; outline: none }
li { display: flex; align-items: center; gap: 0.3rem; min-height: 2.5rem; margin: 0; border-bottom: 1px solid var(--border) }
label { display: flex; flex: 1; align-items: center; align-self: stretch; gap: 0.6rem; min-width: 0; margin: 0; padding-left: 3px }
input { flex: none }
small { white-space: nowrap; font-variant-numeric: tabular-nums }
.shortfall { margin: 0 }
