.trail { stroke: rgb(255 255 255 / 0.5); stroke-width: 0.45; stroke-linecap: round }
.moving-ball { fill: white; stroke: rgb(0 0 0 / 0.6); stroke-width: 0.14 }

.ripple { color: #ffe08a; fill: currentColor; fill-opacity: 0.35; stroke: currentColor; stroke-width: 0.4 }
.ripple.won { color: var(--better) }

.watch { display: flex; align-items: center; gap: 0.7rem; margin-left: auto }
#tally { font-size: 0.85rem; font-variant-numeric: tabular-nums; white-space: nowrap }
