.strip { display: flex; gap: 0.6rem; margin: 0.4rem calc(-1 * var(--row-padding)) 0.6rem; padding: var(--row-padding); overflow-x: auto }
.picture { width: 100%; height: 3.6rem }

/* In a high-contrast theme, a disabled tile mustn't fade, or its bars couldn't be read. */
@media (forced-colors: active) {
  .tile:disabled { opacity: 1 }
}
