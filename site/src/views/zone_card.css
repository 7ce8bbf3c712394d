#zone-card {
  display: grid;
  gap: 0.45rem;
}

.place { margin: 0 0 0.2rem; overflow: hidden; font-size: 0.85rem; white-space: nowrap; text-overflow: ellipsis }

.next-bar { display: flex; height: 0.55rem; overflow: hidden; border-radius: 1rem }
.next-bar i { transition: flex-grow 0.2s }
.pass { background: #d9dde2 }
.shot { background: var(--threat) }
.turnover { background: var(--better) }

ul { display: flex; justify-content: space-between; margin: 0; padding: 0; list-style: none; font-size: 0.85rem }
li { margin: 0 }
li i { display: inline-block; width: 0.5rem; height: 0.5rem; margin-right: 0.35rem; border-radius: 50% }
