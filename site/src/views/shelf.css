.shelf { overflow: hidden; border-radius: 12px 12px 6px 6px; background: var(--hush) }
ul { display: grid; grid-template-columns: repeat(6, minmax(0, 1fr)); margin: 0; padding: 0; list-style: none }
.jar { display: grid; grid-row: span 2; grid-template-rows: subgrid; margin: 0; outline-offset: -3px }
p { margin: 0; font-size: 0.75rem; line-height: 1.35; color: var(--muted-foreground) }
b { font: 1.05rem/1.2 var(--font-heading); color: var(--cage) }

/* Each jar stands on its own length of plank, so the shelf can wrap. */
.plank { display: flex; align-items: end; justify-content: center; gap: 0.6rem; padding: 0.5rem 0.2rem 0; border-bottom: 7px solid #5a4126; background: linear-gradient(transparent, #17140f) }
.facts, .unused p { min-width: 4.4rem; padding-bottom: 0.3rem }
.naming { display: flex; align-items: center; gap: 0.1rem }
.naming > :global(button) { width: 1.7rem; min-width: 0; height: 1.7rem; min-height: 0 }

.below { display: grid; justify-items: center; gap: 0.25rem; padding: 0.3rem 0.2rem 0.5rem; text-align: center }
.next-song { font-variant-numeric: tabular-nums }
.next-song span { color: var(--foreground); white-space: nowrap }
.moves { display: flex; flex-wrap: wrap; justify-content: center; gap: 0.2rem }
.moves > :global(button) { padding-inline: 0.5rem }

svg { flex: none; width: 4.2rem }
.clay { fill: #0a0c16; stroke: #55607f; stroke-width: 2.5 }
.gleam { stroke: #ffffff22; stroke-width: 4; stroke-linecap: round }
.lid { fill: #c9a76c }
text { font: 600 20px var(--font-sans); fill: #2a1d0c; text-anchor: middle }

/* A bare shelf is kept low, to leave the chart its room. */
.bare svg { width: 2.2rem }
.bare p { min-width: 0 }

@media (max-width: 66rem) {
  ul:not(.bare) { grid-template-columns: repeat(3, minmax(0, 1fr)) }
}

@media (max-width: 40rem) {
  .bare .plank { flex-direction: column-reverse; align-items: center; gap: 0 }
  .bare p { padding-bottom: 0.1rem; font-size: 0.62rem }
}

@media (max-width: 34rem) {
  ul:not(.bare) { grid-template-columns: repeat(2, minmax(0, 1fr)) }
  svg { width: 3.8rem }
}
