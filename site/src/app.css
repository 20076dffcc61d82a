main { max-width: 1240px; margin: 0 auto; padding: 1rem clamp(0.75rem, 2vw, 1.5rem) 2rem }

header { display: flex; flex-wrap: wrap; align-items: center; gap: 0 1.2rem }
h1 { font-size: clamp(1.7rem, 4vw, 2.3rem) }
header p { font: italic 1.1rem var(--font-heading); opacity: 0.8 }
.score { display: flex; align-items: center; align-self: center; gap: 0.4rem; margin-left: auto; font-weight: 600 }

.bar { position: sticky; top: 0; z-index: 5; display: flex; flex-wrap: wrap; align-items: center; gap: 0.5rem 1rem; padding: 0.6rem 0; background: var(--paper) }
.date { margin-left: auto; font: 700 1.2rem var(--font-heading) }

.bar :global([role=tablist]) { gap: 0.2rem; margin: 0; border: 0; box-shadow: none }
.bar :global([role=tab]) { padding: 0.35rem clamp(0.6rem, 1.5vw, 1rem); border: 0; border-radius: 2rem; box-shadow: none; color: var(--ink); font: 700 1.1rem var(--font-heading) }
.bar :global([role=tab]:hover) { background: var(--secondary) }
.bar :global([role=tab][aria-selected=true]) { background: var(--ink); color: var(--sheet) }
main :global([role=tabpanel]) { display: block; margin: 0; padding: 0 }

/* Whatever is scrolled to, or gets the focus, stops short of the bar. */
main :global([role=tabpanel] *) { scroll-margin-top: 7rem }

footer { display: flex; flex-wrap: wrap; justify-content: center; gap: 0.2rem 0.6rem; margin-top: 1.2rem; font-size: 0.85rem }

@media (width < 700px) {
  .score, .date { margin: 0 auto 0 0 }
  .bar :global([role=tablist]) { width: 100%; justify-content: space-between }
  .bar :global([role=tab]) { font-size: 1rem }
}

/* The tabs share what room there is, with some to spare for a wider serif. */
@media (width < 400px) {
  .bar :global([role=tab]) { flex: 1 0 auto; justify-content: center; padding-inline: 0.25rem; font-size: min(1rem, 4.5vw) }
}
