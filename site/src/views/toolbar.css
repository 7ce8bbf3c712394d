.toolbar { display: flex; flex-wrap: wrap; align-items: center; gap: 0.5rem 0.8rem; margin-inline: var(--gutter) 0 }
.tools, .history { display: flex; gap: 0.3rem }

.tool :global(svg) { color: var(--tactic, inherit) }

.tool[aria-pressed=true] {
  border-color: transparent;
  background: var(--tactic, var(--foreground));
  color: #10140f;
}

.tool[aria-pressed=true] :global(svg) { color: inherit }

.budget { display: flex; flex: 1; align-items: center; gap: 0.5rem; min-width: 10rem }
.budget input { width: 4.2rem; min-width: 0 }
.gauge { display: flex; flex: 1; flex-direction: row-reverse; align-items: center; gap: 0.6rem }
.gauge span { white-space: nowrap; font-variant-numeric: tabular-nums }

.bar { display: flex; flex: 1; height: 0.55rem; overflow: hidden; border-radius: 1rem; background: var(--border) }
.bar i { background: var(--tactic, transparent); transition: flex-grow 0.2s }

/* The line keeps its height, so that a refusal doesn't move the pitch under a stroke. */
#hint { height: 1lh; margin: 0 0 -0.3rem var(--gutter); color: var(--muted-foreground); font-size: 0.85rem }
#hint.refused { color: var(--threat); font-weight: 600 }

@media (width < 80rem) {
  #hint { height: 2lh }
}

@media (width < 56rem) or (64rem <= width < 80rem) {
  .tools { flex-basis: 100% }
  .tool { flex: 1 }
}

@media (width < 40rem) {
  .toolbar { column-gap: 0.3rem }
  .tool { flex-direction: column; gap: 0.1rem; height: auto; padding: 0.4rem 0; font-size: 0.8rem }
  .history { gap: 0 }
}
