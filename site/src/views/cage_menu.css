p { margin: 0 0 0.2rem; padding: 0.4rem 0.7rem; border-bottom: 1px solid #ffffff1f; font-size: 0.78rem; color: var(--muted-foreground) }
p span { color: var(--foreground) }
b { font: 1rem var(--font-heading); color: var(--cage) }

.choice { display: flex; flex: 1; align-items: center; justify-content: space-between; gap: 0.9rem; padding: 0.25rem 0.2rem; white-space: normal }
.choice :global(.traits) { display: flex; gap: 0.8rem }
.tomorrow { display: grid; text-align: right; white-space: nowrap; font-variant-numeric: tabular-nums }
.tomorrow strong { font-weight: 500 }
.tomorrow small { font-size: 0.68rem; color: var(--muted-foreground) }
.better strong { color: var(--gold) }
