.leg { fill: none; stroke-linecap: round; marker-end: url(#arrowhead) }

#route { filter: drop-shadow(0 0.15px 0.35px rgb(0 0 0 / 0.8)) }
#route .leg { stroke: white; stroke-width: 0.48; transition: d 0.25s }
#route .shot { stroke-dasharray: 0.5 0.9 }
#route circle { fill: white; transition: cx 0.25s, cy 0.25s }
#route .ball { stroke: #10140f; stroke-width: 0.4 }

#former-route {
  fill: none;
  stroke: rgb(255 255 255 / 0.55);
  stroke-width: 0.34;
  stroke-dasharray: 0 1;
  stroke-linecap: round;
}

#fan .leg { stroke: #ffd9a0; opacity: 0.8 }

/* A browser that can't take the color from the line keeps white. */
#arrowhead path { fill: white; fill: context-stroke }
