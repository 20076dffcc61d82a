.hurdle { display: flex; align-items: center; justify-content: space-between; gap: 0.3rem; margin: 0; padding: 0.3rem 0; border-top: 1px solid var(--rule); line-height: 1.3 }
.kind { font-size: 0.66rem; letter-spacing: 0.06em; text-transform: uppercase }
.demand { display: block; font-size: 0.8rem }
.reading { position: relative; display: flex; align-items: center; gap: 0.2rem; font-weight: 700; white-space: nowrap }
.foreseen { flex-direction: column; align-items: end; gap: 0 }
.foreseen small { color: inherit; font-size: 0.8rem; font-weight: 400 }
