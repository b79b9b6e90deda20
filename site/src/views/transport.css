.transport {
  position: sticky;
  top: 0;
  z-index: 5;
  display: flex;
  flex-wrap: wrap;
  align-items: center;
  gap: 0.5rem 1rem;
  padding: 0.5rem var(--gutter);
  background: color-mix(in srgb, var(--night) 92%, transparent);
  backdrop-filter: blur(8px);
}

.masthead { display: grid; flex: 1 1 auto }
.masthead > * { grid-area: 1 / 1 }
hgroup { display: block; align-self: center; margin: 0 }
hgroup p { margin: 0; font-size: 0.78rem; color: var(--muted-foreground) }
h1 { margin: 0; line-height: 1.15; font-size: 1.45rem; font-weight: 400; font-style: italic; color: var(--gold) }

/* News lies over the title, so the bar keeps its height unless long names need another line. */
.bulletin { contain: inline-size; display: flex; align-items: center; max-width: none; margin: 0; font-size: 0.95rem; line-height: 1.15; color: var(--gold); pointer-events: none }
.has-news hgroup { opacity: 0 }
.has-news .bulletin { padding-inline: 0.5rem 0.3rem; border-left: 3px solid var(--gold); border-radius: 3px; background: #f3d5951f }

.time { margin: 0; color: var(--muted-foreground); font-variant-numeric: tabular-nums }
.time b { font-size: 1.3rem; font-weight: 500; color: var(--foreground) }
.play { min-width: 6.5rem }
.pace { display: flex; align-items: center; gap: 0.5rem; color: var(--muted-foreground) }

@media (max-width: 72rem) {
  hgroup p, .ghost span { display: none }
  .bulletin { margin-block: -0.2rem; font-size: 0.78rem }
}

@media (max-width: 50rem) {
  .transport { display: grid; grid-template-columns: 1fr auto auto auto; gap: 0.3rem 0.4rem }
  .masthead { grid-area: 1 / 1 / 2 / -1 }
  .bulletin { margin-right: 6.6rem; font-size: 0.72rem }
  h1 { font-size: 1.15rem }
  .time { grid-area: 1 / 2 / 2 / -1; justify-self: end; font-size: 0.8rem }
  .time b { font-size: 1.05rem }
  .play { min-width: 0 }
  .pace { gap: 0.3rem }
  .pace small { width: 3.2em; font-size: 0.7rem; line-height: 1.1 }
}
