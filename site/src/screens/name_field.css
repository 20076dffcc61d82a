.name-field { display: flex; flex-direction: row-reverse; align-items: center; justify-content: flex-end; gap: 0.4rem; color: var(--muted-foreground) }
.name-field input { field-sizing: content; width: auto; min-width: 3rem; max-width: 100%; padding: 0; border-color: transparent; background: none; box-shadow: none; color: var(--ink); font: 700 1.6rem var(--font-heading) }

/* The message goes when the field is left. It floats, so that nothing moves under that press. */
.naming { position: relative }
.name-taken { position: absolute; z-index: 1; top: 100%; pointer-events: none }
.name-taken p { padding: 0.25rem 0.6rem; border: 1px solid; border-radius: 8px; background: var(--sheet); font-size: 0.85rem }
