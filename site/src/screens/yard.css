/* On a narrow screen, the yard starts scrolled to the end where the puppies are. */
.yard-frame { display: flex; flex-direction: row-reverse; container-type: inline-size; overflow-x: auto; border: 2px solid var(--ink); border-radius: 16px }
.yard { --span: max(860px, 100cqw); position: relative; display: flex; align-items: end; justify-content: space-evenly; flex: none; min-width: var(--span); min-height: calc(var(--span) / 4.2) }

/* A label that's wider than its dog pushes the neighbours apart, and leaves the scale alone. */
.boarder { --room: calc(var(--span) * var(--share)); position: relative; display: grid; grid-template-columns: minmax(0, 1fr); justify-items: center; gap: 0; padding: 0 0 4px; background: none; color: inherit }
.boarder svg { width: var(--room); transition: translate 0.15s }
.boarder:hover svg { translate: 0 -3px }
.shadow { fill: var(--ink); opacity: 0.14 }

.name { max-width: max(var(--room), 5rem); padding: 0 0.6em; overflow: hidden; border-radius: 1em; font: 700 1rem/1.4 var(--font-heading); text-overflow: ellipsis; white-space: nowrap }
[aria-pressed=true] .name { background: var(--ink); color: var(--sheet) }
small { margin: 0 0.6em; border-radius: 1em; color: inherit; font-size: 0.75rem; line-height: 1.35; white-space: nowrap }
.unhappy { padding: 0 0.5em; background: var(--bad); color: white }
