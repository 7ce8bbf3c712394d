.map-bar { display: flex; flex-wrap: wrap; align-items: center; gap: 0.5rem; margin-inline: var(--gutter) }
.map-tabs { gap: 1rem }
.map-tabs :global([role=tab]) { gap: 0.55rem; padding-block: 0.4rem }
.map-panel { padding: 0 }

.thumbnail {
  width: 2.6rem;
  height: auto;
  border-radius: 3px;
  outline: 1px solid rgb(255 255 255 / 0.25);
}

.legend {
  display: flex;
  flex-wrap: wrap;
  gap: 0.3rem 0.9rem;
  margin: 0 var(--gutter);
  color: var(--muted-foreground);
  font-size: 0.8rem;
}

.legend p { flex-basis: 100%; margin: 0; color: var(--foreground) }
.key { display: inline-flex; align-items: center; gap: 0.4rem }
.ramp { width: 5rem; height: 0.6rem; border-radius: 2px; outline: 1px solid var(--border) }

.hatch {
  width: 0.9rem;
  height: 0.9rem;
  border: 1px solid rgb(255 255 255 / 0.3);
}

.gap { width: 0.9rem; height: 0.9rem; border: 1.5px dashed var(--threat); border-radius: 3px }
.line { width: 1.3rem; border-top: 3px solid white }
.line.former { border-top: 2px dotted rgb(255 255 255 / 0.6) }

@media (width < 64rem) {
  .map-tabs { flex-basis: 100% }
}

@media (width < 40rem) {
  .map-tabs { justify-content: space-between; gap: 0 }
  .map-tabs :global([role=tab]) { flex-direction: column; gap: 0.2rem; height: auto; font-size: 0.8rem }
  .thumbnail { width: 4.4rem }
}
