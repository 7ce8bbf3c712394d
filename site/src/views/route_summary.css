#route-odds { margin: 0.35rem 0 0; color: var(--muted-foreground); font-size: 0.85rem }
