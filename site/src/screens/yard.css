/* On a narrow screen, the yard starts scrolled to the end where the puppies are. */
.yard-frame { display: flex; flex-direction: row-reverse; overflow-x: auto; border: 2px solid var(--ink); border-radius: 16px }
.yard { position: relative; display: flex; align-items: end; justify-content: space-evenly; flex: 1 0 860px; aspect-ratio: 4.2 }

.boarder { position: relative; display: grid; grid-template-columns: minmax(0, 1fr); justify-items: center; gap: 0; padding: 0 0 4px; background: none; color: inherit }
.boarder svg { width: 100%; transition: translate 0.15s }
.boarder:hover svg { translate: 0 -3px }
.shadow { fill: var(--ink); opacity: 0.14 }

.name { max-width: 100%; padding: 0 0.6em; overflow: hidden; border-radius: 1em; font: 700 1rem/1.4 var(--font-heading); text-overflow: ellipsis; white-space: nowrap }
[aria-pressed=true] .name { background: var(--ink); color: var(--sheet) }
small { padding: 0 0.5em; border-radius: 1em; color: inherit; font-size: 0.75rem; line-height: 1.35; white-space: nowrap }
.unhappy { background: var(--bad); color: white }
