#zones {
  position: absolute;
  inset: 0;
  display: grid;
  grid-template: repeat(5, minmax(0, 1fr)) / repeat(8, minmax(0, 1fr));
  touch-action: none;
}

.zone {
  position: relative;
  min-height: 0;
  border-radius: 0;
  background: none;
  box-shadow: inset 0 0 0 0.5px rgb(255 255 255 / 0.08);
  color: white;
  cursor: crosshair;
}

.figure {
  position: absolute;
  top: 11%;
  left: 50%;
  translate: -50%;
  padding: 0.18em 0.35em;
  border-radius: 0.5em;
  background: rgb(6 18 16 / 0.5);
  font-size: max(1.5cqw, 10px);
  font-weight: 600;
  font-variant-numeric: tabular-nums;
  line-height: 1;
  white-space: nowrap;
}

.zone:hover { box-shadow: inset 0 0 0 2px rgb(255 255 255 / 0.6) }
.zone:focus-visible { outline: 3px solid white; outline-offset: -3px }

.marks {
  position: absolute;
  inset: auto 0 13%;
  display: flex;
  justify-content: center;
  gap: 0.2em;
  color: var(--tactic);
  font-size: max(1.9cqw, 10px);
  filter: drop-shadow(0 1px 2px rgb(0 0 0 / 0.8));
}

.marks :global(svg) { width: 1em; height: 1em; stroke-width: 2.6 }

.exposed {
  position: absolute;
  inset: 7%;
  border: max(0.2cqw, 1px) dashed var(--threat);
  border-radius: 14%;
}
