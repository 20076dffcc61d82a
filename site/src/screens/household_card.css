.household { display: flex; flex-direction: column; gap: 0.6rem; padding: 1rem }
header { display: flex; align-items: center; gap: 0.7rem }
.request { flex: 1; font: italic 1rem/1.3 var(--font-heading) }
.intended { padding: 0.3rem 0.6rem; border-radius: 8px; background: #fdeec6; font-size: 0.85rem; overflow-wrap: anywhere }
button:not(.link) { height: auto; padding-block: 0.3rem; line-height: 1.3; white-space: normal; overflow-wrap: anywhere }
