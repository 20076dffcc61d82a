.bars { --bar-height: 5px; display: grid; gap: 2px; width: 100% }
.match { display: grid; grid-template-columns: minmax(0, 7fr) minmax(0, 4fr); align-items: start; gap: 0.8rem }
.match section { display: flex; flex-direction: column; gap: 0.6rem }
footer { display: flex; flex-wrap: wrap; align-items: center; gap: 0.5rem 1rem; margin-top: auto; padding-top: 0.5rem }
.picks-left { margin-right: auto }
.unpaired { margin-top: 0.8rem }

@media (width < 1100px) {
  .match { grid-template-columns: minmax(0, 1fr) }
}

/* In a high-contrast theme, the bars need room for their edges and stripes. */
@media (forced-colors: active) {
  .bars { --bar-height: 9px }
}
