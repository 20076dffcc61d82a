.street-frame { margin-bottom: 0.7rem; overflow-x: auto; border: 2px solid var(--ink); border-radius: 16px }
.street { display: grid; grid-template-columns: repeat(12, minmax(0, 1fr)); min-width: 1080px; padding: 0 0.6rem; background: linear-gradient(to top, #e6dcc6 1.9rem, #d3ebf2 1.9rem) }
li { margin: 0 }
.lot { display: block; width: 100%; padding: 0; font-size: 0.72rem; line-height: 1.4rem; text-align: center; white-space: nowrap }
.lot > * { display: block }
.lot b { font-family: var(--font-heading); font-size: 0.95rem }
svg { width: 100%; overflow: visible }
.unmet svg { opacity: 0.3 }
.finale { margin-bottom: 0.8rem; border-color: #e8b940; background: #fdeec6; text-align: center }
