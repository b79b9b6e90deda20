.transport {
  position: sticky;
  top: 0;
  z-index: 5;
  display: flex;
  flex-wrap: wrap;
  align-items: center;
  gap: 0.5rem 1rem;
  padding: 0.6rem var(--gutter);
  background: color-mix(in srgb, var(--night) 92%, transparent);
  backdrop-filter: blur(8px);
}

h1 { margin: 0 auto 0 0; font-size: 1.45rem; font-weight: 400; font-style: italic; color: var(--gold) }

.time { margin: 0; color: var(--muted-foreground); font-variant-numeric: tabular-nums }
.time b { font-size: 1.3rem; font-weight: 500; color: var(--foreground) }
.play { min-width: 6.5rem }
.pace { display: flex; align-items: center; gap: 0.5rem; color: var(--muted-foreground) }

@media (max-width: 56rem) {
  .transport { gap: 0.4rem 0.5rem }
  h1 { flex: 1 0 55%; font-size: 1.1rem }
  .time { font-size: 0.8rem }
  .time b { font-size: 1.05rem }
  .play { flex: 1; min-width: 0 }
  .pace small { width: 3em; line-height: 1.1 }
}
