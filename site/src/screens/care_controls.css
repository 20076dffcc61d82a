header { display: flex; flex-wrap: wrap; align-items: center; justify-content: space-between; gap: 0.3rem }
.meal-note { min-height: 2.6em; font-size: 0.85rem; line-height: 1.3 }
.length { display: grid; grid-template-columns: 2.8rem 1fr 7.4rem; align-items: center; gap: 0.4rem; font-weight: 400 }
.length input { width: 100%; min-width: 0 }
.fit { font-variant-numeric: tabular-nums; text-align: end; white-space: nowrap }
