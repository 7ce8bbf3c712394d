.pair { display: grid; grid-template-columns: 1fr 1fr; gap: 0.8rem; min-height: 6.6rem }

ol { display: grid; gap: 0.25rem; margin: 0; padding: 0; list-style: none; font-variant-numeric: tabular-nums }
li { margin: 0 }
p { margin: 0; color: var(--muted-foreground); font-size: 0.85rem }

.zone-chip {
  display: inline-block;
  min-width: 2.1rem;
  padding: 0 0.3rem;
  border-radius: 4px;
  background: var(--border);
  font-size: 0.88rem;
  text-align: center;
}
