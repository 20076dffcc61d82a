.finale { margin-top: 0.8rem; border-color: #e8b940; background: #fdeec6; text-align: center }
.photographs { display: grid; grid-template-columns: repeat(auto-fill, minmax(clamp(8rem, 14vw, 10rem), 1fr)); gap: 1rem; margin-top: 1rem }
figure { padding: 0.45rem; background: white; box-shadow: 0 2px 5px #3b2b2733; rotate: -1.2deg }
figure:nth-child(even) { rotate: 1.2deg }
svg { width: 100%; background: #d3ebf2 }
rect { fill: #9cc67e }
figcaption { margin: 0.2rem 0 0; color: var(--ink); font: 0.9rem/1.2 var(--font-heading); overflow-wrap: anywhere }
