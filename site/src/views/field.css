.markings {
  fill: none;
  stroke: rgb(255 255 255 / 0.34);
  stroke-width: 0.22;
  stroke-linecap: round;
}

.heat rect {
  shape-rendering: crispEdges;
  transition: fill 0.35s;
}
