b { font: 1rem var(--font-heading); color: var(--cage) }
.choice { display: grid; padding: 0.25rem 0.2rem }
.choice :global(.traits) { display: flex; gap: 0.8rem }
