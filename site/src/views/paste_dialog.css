.paste { width: min(36rem, 100% - 2rem) }
.format { font-size: 0.88rem }
.format p { margin: 0 0 0.5rem }

dl { display: grid; grid-template-columns: auto 1fr; align-items: baseline; gap: 0.1rem 1rem; margin: 0 }
dt { color: var(--press); font-family: ui-monospace, monospace }
dd { margin: 0; color: var(--muted-foreground) }

textarea { height: 9rem; field-sizing: fixed; font-family: ui-monospace, monospace; font-size: 0.85rem }
