.resident-choice { display: flex; align-items: center; justify-content: space-between; gap: 0.7rem; margin: 0 }
b { font: 700 1.2rem var(--font-heading); white-space: nowrap }
select { flex: 0 1 11rem; min-width: 0 }
