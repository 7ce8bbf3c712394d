@import "stet/look";

@palette { color: #b9f03c; gray: cool }

/* What we paint is cool and bright, and what the opponent does is hot or white. */
:root {
  --grass: rgb(17 62 48);
  --press: #c4f542;
  --screen: #4fdcff;
  --stand-off: #cdb0ff;
  --better: #6fd4f2;
  --threat: #ff9b6b;
  --font-size: 15px;

  /* The rulers and the goal stick out this far beside the pitch, and the rest lines up with it. */
  --gutter: 1.2rem;
}

.app { margin-inline: auto; padding: 0 1.5rem 3rem }

main { display: grid; grid-template-columns: minmax(0, 1fr) 21.5rem; gap: 2rem 1.5rem }
.board { display: grid; gap: 0.6rem; align-content: start }

.lower { display: grid; grid-column: 1 / -1; grid-template-columns: minmax(0, 1fr); gap: 2rem 0 }

[data-tactic=press] { --tactic: var(--press) }
[data-tactic=screen] { --tactic: var(--screen) }
[data-tactic=stand_off] { --tactic: var(--stand-off) }
.readings { display: grid; gap: 1rem; align-content: start }

h3 {
  margin: 0 0 0.4rem;
  color: var(--muted-foreground);
  font-size: 0.72rem;
  letter-spacing: 0.07em;
  text-transform: uppercase;
}

/* A heading or a question may have a long name in it. */
dialog { overflow-wrap: anywhere }

/* In a short window a refusal's place is below the dialog's edge, so it waits there. */
dialog .alert.danger {
  position: sticky;
  bottom: -1.25rem;
  background: linear-gradient(rgb(255 80 80 / 0.12) 0 0) var(--popover);
  box-shadow: 0 0.15rem 0 0.3rem var(--popover);
}

.better { color: var(--better) }
.worse { color: var(--threat) }

.panel {
  padding: 0.8rem 1rem;
  border: 1px solid var(--border);
  border-radius: var(--radius);
  background: var(--card);
}

.measures { display: grid; gap: 0.1rem; margin: 0 }
.measures div { display: flex; align-items: baseline; justify-content: space-between }
.measures dt { color: inherit; font-size: inherit; font-weight: 400 }
.measures dd { margin: 0; font-variant-numeric: tabular-nums }

/* On a wide, short window, the pitch is kept small enough to be seen whole with its tabs. */
@media (width >= 80rem) {
  .app { max-width: clamp(80rem, 154dvh + 5rem, 110rem) }
  .lower { grid-template: "plans grid" auto "opponent grid" 1fr / minmax(54rem, 3fr) minmax(0, 2fr) }
  #plans { grid-area: plans }
  #opponent { grid-area: opponent }
  #by-match { grid-area: grid }
}

@media (width < 64rem) {
  main { grid-template-columns: minmax(0, 1fr) }
  .readings { grid-template-columns: repeat(auto-fit, minmax(min(19rem, 100%), 1fr)); gap: 1rem 1.5rem; margin-inline: var(--gutter) }
}

@media (width < 40rem) {
  :root { --gutter: 0rem }
  .app { padding-inline: 0.7rem }
}
