.dog-card { display: grid; grid-template-columns: repeat(auto-fit, minmax(min(100%, 18rem), 1fr)); gap: 1.2rem 2rem }
.dog-card > div { display: flex; flex-direction: column; gap: 0.6rem; min-width: 0 }
header { display: flex; align-items: center; gap: 0.6rem }
header h3 { margin-right: auto }
.about, .tape-note { color: var(--muted-foreground); font-size: 0.85rem }
.about { margin-top: -0.6rem }
