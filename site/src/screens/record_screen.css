.record { display: grid; grid-template-columns: minmax(0, 1fr) 24rem; align-items: start; gap: 0.8rem; margin-bottom: 0.8rem }

@media (width < 900px) {
  .record { grid-template-columns: minmax(0, 1fr) }
}
