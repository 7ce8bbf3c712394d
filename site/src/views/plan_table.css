#plans { margin-inline: var(--gutter) }

header { display: flex; flex-wrap: wrap; align-items: center; gap: 0.5rem; margin-bottom: 0.6rem }
hgroup { margin-right: auto; overflow-wrap: anywhere }

/* It adds no height, so the list of matches below doesn't move as a weight is set. */
.badge { margin: -0.5rem 0 -0.5rem 0.3rem; vertical-align: middle }

.open-plan { display: flex; align-items: center; gap: 0.8rem; font-weight: 600; text-align: start; overflow-wrap: anywhere }

.open-plan svg {
  --coat-opacity: 0.5;
  flex: none;
  width: 5.5rem;
  height: auto;
  border-radius: 3px;
  background: var(--grass);
}

.open-plan[aria-current=true] svg { outline: 2px solid white; outline-offset: -2px }
#plans :global(tr:has([aria-current=true])) { --row-background: rgb(255 255 255 / 0.05) }
