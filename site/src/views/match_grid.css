#by-match { container-type: inline-size; min-width: 0; margin-inline: var(--gutter) }
hgroup { margin-bottom: 0.6rem }

#by-match > :global(div) { max-height: 36rem }
#by-match :global(:is(th, td)) { padding: 0.25rem }
th { vertical-align: bottom; white-space: normal }
th.plan { text-align: end }
th span, .name { overflow-wrap: anywhere }
small { display: block; font-size: 0.68rem }
.tally { color: var(--foreground); text-wrap: balance }

/* The border marks the best for those who can't tell its color. */
.share { display: inline-block; min-width: 2.9rem; padding: 0 0.3rem; border: 1px solid transparent; border-radius: 4px }
.best { border-color: currentColor; font-weight: 700 }
.best:not(.worse) { color: var(--better) }

/* The names get the room that the figures don't need. */
@media (width >= 40rem) {
  th:not(.plan) { width: max(8.75rem, 100cqw - var(--plans) * 6rem) }
}

/* Beside the comparison it needs the room of its gutters too. */
@media (width >= 80rem) {
  #by-match { margin-inline: 0 }
}
