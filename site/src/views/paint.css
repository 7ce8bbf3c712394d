.paint { filter: url(#bristles) }

.paint path {
  fill: var(--tactic);
  stroke: var(--tactic);
  stroke-width: 3.2;
  stroke-linejoin: round;
  opacity: var(--coat-opacity, 0.19);
}
