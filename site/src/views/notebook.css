.next-aim { display: flex; flex-wrap: wrap; align-items: baseline; gap: 0.2rem 1.5rem; padding: 0 1rem; font-size: 0.87rem }
.next-aim p { flex: 1 1 28rem; max-width: none; margin: 0 }
b { margin-right: 0.3rem; font: italic 1.1rem var(--font-heading); color: var(--gold) }
.next-aim .record { flex: none; color: var(--muted-foreground); font-variant-numeric: tabular-nums }
.kept .record { color: var(--gold); text-shadow: 0 0 12px #ffc85a }

ol { display: grid; gap: 0.55rem; margin: 0.7rem 0 0; padding: 0; list-style: none; font-size: 0.87rem }
li { display: flex; align-items: center; gap: 0.6rem; margin: 0; color: var(--muted-foreground) }
li small { margin-left: auto; white-space: nowrap }
.reached { color: var(--gold) }
.aims button { margin-top: 0.8rem }
