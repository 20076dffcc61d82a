section { display: flex; flex-direction: column; gap: 0.5rem }
svg { width: 100%; height: 9.5rem; border-radius: 10px; background: #f6ead2 }
.ranges { color: var(--muted-foreground); font-size: 0.85rem }
li { display: flex; justify-content: space-between; gap: 1rem; margin: 0; padding: 0.2rem 0; border-top: 1px solid var(--rule) }
.good { font-weight: 700 }
