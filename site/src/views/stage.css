.stage {
  display: grid;
  grid-template: ". columns ." auto "lanes pitch goal" auto / max(var(--gutter), 0.7rem) minmax(0, 1fr) max(var(--gutter), 0.3rem);
  user-select: none;
}

.ruler {
  display: grid;
  grid-auto-columns: 1fr;
  place-items: center;
  color: var(--muted-foreground);
  font-size: 0.72rem;
  font-weight: 600;
}

.columns-ruler { grid-area: columns; grid-auto-flow: column; padding-bottom: 2px }
.lanes-ruler { grid-area: lanes; justify-items: start }

.our-goal {
  grid-area: goal;
  align-self: center;
  padding: 0.6rem 0;
  white-space: nowrap;
  border: 1.5px solid rgb(255 255 255 / 0.5);
  border-left: 0;
  border-radius: 0 5px 5px 0;
  color: var(--muted-foreground);
  font-size: 0.62rem;
  line-height: 1.15rem;
  letter-spacing: 0.06em;
  text-transform: uppercase;
  writing-mode: vertical-rl;
}

.pitch {
  grid-area: pitch;
  position: relative;
  aspect-ratio: 105 / 68;
  container-type: inline-size;
  overflow: hidden;
  border-radius: 4px;
  background: var(--grass);
  outline: 1.5px solid rgb(255 255 255 / 0.5);
}

.pitch > svg { position: absolute; inset: 0; width: 100%; height: 100% }
.glow { filter: blur(2.2cqw) }
.faint { opacity: 0.3 }

/* On a layer of its own, this doesn't make the browser redo the filters under it at each frame. */
.animated { will-change: transform }

@media (width < 40rem) {
  .our-goal { height: 2rem; padding: 0 }
  .our-goal span { display: none }
}
