/* In a short window the preview starts below the dialog's edge, so its count waits there. */
#match-count { position: sticky; bottom: -1.5rem; margin: -0.4rem -0.3rem -1rem; padding: 0.4rem 0.55rem; background: var(--popover); font-weight: 600 }

#preview { min-width: 0; font-size: 0.88rem }
#preview > :global(div) { max-height: 13rem }
#skipped { color: var(--muted-foreground) }
.reading { max-height: 6rem; margin: 0.3rem 0 0; overflow-y: auto }
#preview :global(:is(th, td)) { padding-inline: 0.25rem }

/* The spare room goes to the name, and not to the last column. */
#preview :global(th:first-child) { width: auto }
#preview :global(th:last-child) { width: 72px }
