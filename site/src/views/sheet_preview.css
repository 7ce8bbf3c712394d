#preview { min-width: 0; font-size: 0.88rem }
#preview > :global(div) { max-height: 13rem }
#skipped { color: var(--muted-foreground) }
