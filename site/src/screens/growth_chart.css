.chart { --bar-height: 1.6rem; display: grid; grid-template-columns: auto 1fr 3.4rem; align-items: center; gap: 0.35rem 0.6rem }
.part { grid-column: 1; font-weight: 600 }
.taped { font-variant-numeric: tabular-nums; font-weight: 600; text-align: end }
.stale { font-style: italic; font-weight: 400; opacity: 0.75 }

.months { display: grid; grid-template-columns: repeat(12, 1fr); gap: 2px; height: var(--bar-height, 1.25rem) }
.months span, .legend i { border-radius: 3px }
.initials { height: auto; grid-column: 2; font-size: 0.75rem; line-height: 1.25rem; text-align: center }
.initials .now { background: var(--ink); color: var(--sheet) }

.bar-legs { --part: #dd7a3c }
.bar-back { --part: #4f9a8c }
.bar-ears { --part: #9673b3 }
.bar-muzzle { --part: #d4a020 }
.month-growing { background: var(--part) }
.month-maybe { background: repeating-linear-gradient(135deg, var(--part) 0 2px, #f1e8d6 2px 6px) }
.month-resting { background: #f1e8d6 }
.now { box-shadow: inset 0 0 0 2px var(--ink) }

.legend { --part: #94836d; display: flex; flex-wrap: wrap; gap: 0 1rem; font-size: 0.8rem }
.legend i { display: inline-block; width: 1.1em; height: 1.1em; margin-right: 0.35em; vertical-align: -0.2em }

/* In a high-contrast theme, a month is solid, striped or hollow, in the theme's own colours. */
@media (forced-colors: active) {
  .month-growing, .month-maybe, .month-resting { forced-color-adjust: none; border: 1px solid CanvasText }
  .month-growing { background: CanvasText }
  .month-maybe { background: repeating-linear-gradient(135deg, CanvasText 0 2px, Canvas 2px 4px) }
  .month-resting { background: Canvas }
  .now { forced-color-adjust: none; outline: 2px solid Highlight; box-shadow: inset 0 0 0 1px Canvas }
  .initials .now { background: Highlight; box-shadow: none; color: HighlightText }
}
