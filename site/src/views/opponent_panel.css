#opponent { display: grid; gap: 1rem; align-content: start; max-width: 30rem; margin-inline: var(--gutter); overflow-wrap: anywhere }
header { display: flex; align-items: start; gap: 0.3rem }
hgroup { flex: 1; min-width: 0 }
.segmented { display: flex; width: 100% }
.segmented button { flex: 1 }
input { width: 100% }
#evidence { margin: 0; color: var(--muted-foreground); font-size: 0.85rem }
