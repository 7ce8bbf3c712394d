.verdict {
  padding: 0.8rem 1rem;
  border: 1px solid var(--border);
  border-radius: var(--radius);
  background: var(--card);
}

h2 { display: flex; align-items: center; gap: 0.7rem; margin: 0 0 0.6rem; font-size: 1rem; font-weight: 500; line-height: 1.2 }
h2 strong { font-size: 2.8rem; font-weight: 700; line-height: 1; letter-spacing: -0.03em }

dl { display: grid; gap: 0.1rem; margin: 0 }
dl div { display: flex; justify-content: space-between }
dt { color: inherit; font-weight: 400 }
dd { margin: 0; font-variant-numeric: tabular-nums }
