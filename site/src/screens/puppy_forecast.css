.forecast, .chances { display: flex; flex-direction: column; gap: 0.35rem }
p { color: var(--muted-foreground); font-size: 0.85rem; line-height: 1.3; overflow-wrap: anywhere }
.due { color: inherit; font-weight: 700; text-wrap: balance }
dl { display: flex; gap: 0.3rem; margin: 0; text-align: center }
dl > div { display: block; flex: 1; padding: 0.25rem 0.1rem; border-radius: 8px; background: var(--muted) }
dt { margin: 0; font-size: 0.75rem; font-weight: 400 }
dd { margin: 0; font-weight: 700; white-space: nowrap }
