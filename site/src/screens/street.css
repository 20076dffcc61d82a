.street-frame { container-type: inline-size; margin-bottom: 0.7rem; overflow-x: auto; border: 2px solid var(--ink); border-radius: 16px }

/* The pavement begins at the houses' feet, and is as deep as the labels need. */
.street { --house: calc((max(1080px, 100cqw) - 1.2rem) / 12); display: flex; width: max-content; padding: 0 0.6rem; background: linear-gradient(#d3ebf2 calc(var(--house) * 1.26 - 0.5rem), #e6dcc6 0) }

/* A label wraps under its own house. Only a single sign that's too wide pushes the houses apart. */
li { width: var(--house); min-width: min-content; margin: 0 }
.lot { display: block; width: 100%; padding: 0; border: 0; font-size: 0.72rem; line-height: 1.1rem; text-align: center; white-space: normal; overflow-wrap: anywhere }
.lot > * { display: block }
.lot b, .lot span { margin-inline: 3px; padding-block: 0.15rem }
.lot b { font-family: var(--font-heading); font-size: 0.95rem }
svg { width: var(--house); margin-inline: auto; overflow: visible }
.unmet svg { opacity: 0.3 }
