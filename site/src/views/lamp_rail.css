header { display: flex; flex-wrap: wrap; align-items: baseline; gap: 0 1rem; margin-bottom: 0.4rem }
h2 { color: var(--cage) }
small { color: var(--muted-foreground) }

.rail { position: relative; height: 2.5rem; background: var(--hush); cursor: pointer; touch-action: pan-y pinch-zoom; user-select: none }
.rail.held { cursor: grabbing }
.rail span { position: absolute; top: 0; bottom: 0; display: grid; place-content: start center; padding-top: 4px; overflow: hidden; white-space: nowrap; font-size: 0.75rem; color: white }

.early span { background: color-mix(in srgb, var(--delay) 70%, transparent) }
.late span { background: color-mix(in srgb, var(--advance) 70%, transparent) }
.rail .daylight span { top: auto; height: 6px; background: #fff3cb }

.rail .lamp span {
  top: 1.25rem;
  bottom: -4px;
  border: 2px solid #fff3cb;
  border-radius: 7px;
  background: #ffc85a;
  box-shadow: 0 0 16px 3px #ffc85a80;
  cursor: grab;
}

b { font-weight: 400 }

@media (max-width: 40rem) {
  b { font-size: 0.6rem }
  .cramped { font-size: 0.5rem; white-space: normal; text-align: center }
}
