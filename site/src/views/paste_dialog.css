.paste { --code-min-height: 10rem; --code-max-height: 10rem; width: min(36rem, 100% - 2rem) }

/* A field that takes the focus scrolls clear of the preview's count, or of a refusal. */
.paste { scroll-padding-bottom: 3rem }
.paste:has(.alert.danger) { scroll-padding-bottom: 6.5rem }

.format { font-size: 0.88rem }
.format p { margin: 0 0 0.5rem }

dl { display: grid; grid-template-columns: auto 1fr; align-items: baseline; gap: 0.1rem 1rem; margin: 0 0 0.5rem }
dt { color: var(--press); font-family: ui-monospace, monospace }
dd { margin: 0; color: var(--muted-foreground) }

.fields { display: grid; grid-template-columns: repeat(auto-fit, minmax(9rem, 1fr)); gap: 0.8rem }
.fields label { min-width: 0; margin: 0 }

/* These have a team's name in them. */
.row > button, .alert { overflow-wrap: anywhere }
.row > button { max-width: 100%; height: auto; white-space: normal }
