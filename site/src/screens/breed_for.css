.breed-for { display: flex; flex-wrap: wrap; align-items: center; gap: 0.6rem 2rem; margin-bottom: 0.7rem; padding-block: 0.7rem }
.breed-for > :global(label) { flex: 0 1 17rem; min-width: 0 }
.suggestions { display: flex; flex: 1 1 36rem; flex-wrap: wrap; gap: 0.4rem 0.6rem; min-width: 0 }
.suggestions p { width: 100% }
.tile { flex: 1 1 11rem; padding-block: 0.3rem; white-space: normal; overflow-wrap: anywhere }
.hint, .wish-list p { color: var(--muted-foreground); font-size: 0.85rem }
.wish-list p { margin-bottom: 0.3rem }
