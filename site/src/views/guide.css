div { display: grid; grid-template-columns: repeat(auto-fit, minmax(min(100%, 20rem), 1fr)); gap: 0.8rem 2rem; margin-top: 0.6rem }
h3 { margin: 0 0 0.15rem; font-size: 0.9rem; font-weight: 600 }
p { margin: 0; font-size: 0.85rem; line-height: 1.5; color: var(--muted-foreground) }

.keys { margin: 1rem 0 0; font-size: 0.78rem; color: var(--muted-foreground) }

@media (min-width: 48rem) {
  .keys, .keys :global(div) { display: flex; flex-wrap: wrap; align-items: center; gap: 0.5rem; border: none }
  .keys :global(dd) { margin: 0 1rem 0 0 }
}
