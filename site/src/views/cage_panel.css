.cage-panel { display: grid; align-content: start; gap: 0.7rem; font-size: 0.85rem }
header { display: flex; justify-content: space-between; align-items: center; gap: 0.5rem }
h2 { font-size: 1.5rem; color: var(--cage) }
.naming { display: flex; align-items: center; gap: 0.3rem }
h3 { margin: 0; font: 1.1rem var(--font-heading); color: var(--gold) }
p { margin: 0; color: var(--muted-foreground) }
small { font-size: 0.78rem; color: var(--muted-foreground) }
.effect { margin-top: 0.3rem; font-size: 0.75rem }

dl { display: grid; grid-template-columns: 5.1rem 1fr; gap: 0.2rem 0.5rem; margin: 0.5rem 0 0 }
dt { color: var(--muted-foreground) }
dd { margin: 0 }

.controls { display: grid; gap: 0.4rem; padding-top: 0.6rem; border-top: 1px solid #ffffff14 }
.setting { font-variant-numeric: tabular-nums }
.presets { display: grid; grid-template-columns: 1fr 1fr; gap: 0.5rem }
.presets [aria-pressed="true"] { border-color: var(--gold); color: var(--gold) }

label { display: flex; white-space: nowrap; align-items: center; gap: 0.5rem; font-size: inherit; font-weight: 400; color: var(--muted-foreground) }

label input { width: calc(100% - 5.6rem); margin-left: auto }

.gauge { display: flex; height: 6px; margin-top: 0.2rem; overflow: hidden; border-radius: 3px; background: var(--hush) }
.gauge span { background: var(--cage) }
.spare { font-size: 0.75rem; text-wrap: balance }

@media (min-width: 44rem) and (max-width: 60rem) {
  .cage-panel { grid-template-columns: 1.4fr 1fr 1.2fr; gap: 1.5rem; align-items: start }
  .controls { padding-top: 0; border-top: none }
}
