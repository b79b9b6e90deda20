header { display: flex; flex-wrap: wrap; align-items: baseline; gap: 0.2rem 1rem; margin-bottom: 0.4rem }
header button { font-size: 0.8rem }

.key { display: flex; gap: 0.9rem; margin: 0 0 0 auto; font-size: 0.75rem; color: var(--muted-foreground) }
.key span::before { content: ""; display: inline-block; width: 1.1em; height: 0.7em; margin-right: 0.4em }
.own::before { background: var(--cage) }
.glow::before { background: var(--lit) }
.hush::before { background: var(--hush); outline: 1px solid var(--border) }

.hours div { display: flex; justify-content: space-between; margin-bottom: 0.2rem }
.hours div span { display: flex; justify-content: center; width: 0; white-space: nowrap }
.hours div span:is(:first-child, :last-child) { visibility: hidden }

svg { display: block; width: 100%; height: var(--row-height, 15px); overflow: visible }
.today { color: var(--foreground) }
.whole { color: var(--gold); font-weight: 600 }

.silence { fill: var(--hush) }
.silence.slight { stroke: #ff5d5d; stroke-width: 2 }
.lit { fill: var(--lit) }

/* A bar is see-through and has an edge, so its ends show even where singers overlap. */
.sung { cursor: pointer; fill: var(--cage); fill-opacity: 0.42; stroke: var(--cage); stroke-opacity: 0.7; transform: translateY(0.14px) scaleY(0.72) }
.sung.chosen { fill-opacity: 0.95; stroke: none }
rect { vector-effect: non-scaling-stroke }
.forecast { --row-height: 12px }
.forecast .sung { cursor: pointer; fill-opacity: 0.1; stroke-opacity: 0.55 }
.forecast .sung.chosen { fill-opacity: 0.3; stroke: var(--cage); stroke-opacity: 1 }
.forecast small { color: var(--muted-foreground) }

.gaps { max-width: none; margin: 0.5rem 0 0 2.7rem; font-size: 0.75rem; color: var(--muted-foreground) }

.now { stroke: white; stroke-width: 2; vector-effect: non-scaling-stroke }

@media (max-width: 40rem) {
  .hours div span:nth-child(even) { visibility: hidden }
}
