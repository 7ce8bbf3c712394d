#preview { min-width: 0; font-size: 0.88rem }
#preview > :global(div) { max-height: 13rem }
#skipped { color: var(--muted-foreground) }
#preview :global(:is(th, td)) { padding-inline: 0.25rem }

/* The spare room goes to the name, and not to the last column. */
#preview :global(th:first-child) { width: auto }
#preview :global(th:last-child) { width: 72px }
