.bulletin { display: flex; flex-wrap: wrap; align-items: center; gap: 0.5rem 1rem; min-height: 3.6rem; padding: 0.4rem 0 }
.bulletin p { flex: 1 1 20rem; font: 1.08rem/1.3 var(--font-heading) }
