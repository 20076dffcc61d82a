.breed-for { display: flex; flex-wrap: wrap; align-items: center; gap: 0.6rem 2rem; margin-bottom: 0.7rem; padding-block: 0.7rem }
.wish-list p { margin-bottom: 0.3rem; color: var(--muted-foreground); font-size: 0.85rem }
