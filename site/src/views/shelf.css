.shelf { overflow: hidden; border-radius: 12px 12px 6px 6px; background: linear-gradient(var(--hush), #17140f) }
ul { display: grid; grid-template-columns: repeat(6, minmax(0, 1fr)); margin: 0; padding: 0; list-style: none }

/* Each jar has its own length of plank, so the shelf can wrap. */
.jar { display: grid; margin: 0; padding: 0.5rem 0.6rem 0; border-bottom: 7px solid #5a4126; outline-offset: -3px }
p { margin: 0; font-size: 0.75rem; line-height: 1.35; color: var(--muted-foreground) }
b { font: 1.05rem/1.2 var(--font-heading); color: var(--cage) }

.unused { display: flex; align-self: end; align-items: center; justify-content: center; gap: 0.5rem }
.unused svg { width: 2.2rem }

.occupant { display: grid; grid-template-columns: 4.2rem auto; justify-content: center; align-content: end; align-items: center; gap: 0.25rem 0.6rem; padding-bottom: 0.45rem }
.next-song { grid-column: 1 / -1; font-variant-numeric: tabular-nums }
.moves { grid-column: 1 / -1; display: flex; flex-wrap: wrap; gap: 0.2rem }
.next-song span { color: var(--foreground); white-space: nowrap }

svg { display: block }
.clay { fill: #0a0c16; stroke: #55607f; stroke-width: 2.5 }
.gleam { stroke: #ffffff22; stroke-width: 4; stroke-linecap: round }
.lid { fill: #c9a76c }
text { font: 600 20px var(--font-sans); fill: #2a1d0c; text-anchor: middle }

@media (max-width: 66rem) {
  ul { grid-template-columns: repeat(3, minmax(0, 1fr)) }
}

@media (max-width: 34rem) {
  ul { grid-template-columns: repeat(2, minmax(0, 1fr)) }
  .jar { padding-inline: 0.3rem }
  .occupant { grid-template-columns: 3.6rem auto; column-gap: 0.4rem }
}
