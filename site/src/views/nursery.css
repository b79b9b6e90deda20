.trays { display: grid; grid-template-columns: repeat(auto-fit, minmax(min(100%, 26rem), 1fr)); gap: 0.9rem }
.tray { display: flex; flex-direction: column; gap: 0.6rem; font-size: 0.85rem }
p { margin: 0; color: var(--muted-foreground) }
b { font: 1rem var(--font-heading); color: var(--cage) }

.mates { display: grid; grid-template-columns: repeat(auto-fill, minmax(9.5rem, 1fr)); gap: 0.5rem }
.mate { display: flex; align-items: center; gap: 0.6rem; padding: 0.4rem 0.6rem; border: 1px solid #ffffff1f; border-radius: 8px; cursor: pointer }
.mate.shelved { border-style: dashed; background: var(--hush) }
.home { font-size: 0.7rem; color: var(--muted-foreground); white-space: nowrap }
.mate:has(:checked) { border-color: var(--cage); background: color-mix(in srgb, var(--cage) 12%, transparent) }

.clutch { display: grid; flex: 1; align-content: center; gap: 0.5rem; min-height: 6rem; padding: 0.7rem; border-radius: 8px; outline: none; background: var(--hush); text-align: center }
.caption { font-size: 0.78rem }

.eggs { display: flex; justify-content: center; gap: 0.6rem }
.eggs span { width: 1.1rem; height: 2rem; border-radius: 55% 55% 48% 48% / 62% 62% 40% 40%; background: radial-gradient(circle at 35% 30%, #fffbea, var(--cage)); rotate: -12deg }
.eggs span:nth-child(even) { rotate: 9deg }

.nymphs { display: grid; grid-template-columns: repeat(4, 1fr); gap: 0.8rem 0.5rem; margin: 0; padding: 0; list-style: none }
.nymphs li { display: grid; justify-items: center; align-content: start; gap: 0.2rem; margin: 0 }
.nymphs li > svg { width: 3.8rem }
.chores { display: flex; flex-wrap: wrap; justify-content: center }

@media (max-width: 30rem) {
  .nymphs { grid-template-columns: repeat(2, 1fr) }
}
