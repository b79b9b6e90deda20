@import "stet/look";

@palette { color: #f0c36b; gray: cool }

:root {
  --font-heading: "Iowan Old Style", "Palatino Linotype", Palatino, Georgia, serif;
  --gutter: clamp(0.75rem, 2vw, 1.5rem);
  --night: #0d1320;
  --panel: #151d2e;
  --hush: #080c15;
  --gold: #f3d595;
  --delay: #a8566b;
  --advance: #2f8a8f;
  --lit: #ffc85a30;
  background: var(--night);
  scroll-padding-top: 6rem;
}

.page {
  --popover: #1d273d;
  --card: #1d273d;
  --secondary: #26324c;
  --muted: #1d273d;
  --accent: #2c3a58;
  --muted-foreground: #a3aec2;
}

body { background: var(--night) }

/* Each cage has one color, wherever it appears. */
.cage-0 { --cage: #ffa14f }
.cage-1 { --cage: #62d6a4 }
.cage-2 { --cage: #ff7d93 }
.cage-3 { --cage: #5fb8ff }
.cage-4 { --cage: #d9df5e }
.cage-5 { --cage: #bb95ff }

/* An insect with no cage has the color of its kind. */
.cicada-tray, .cicada-jar { --cage: #d8b27a }
.katydid-tray, .katydid-jar { --cage: #a5cf86 }

h2 { margin: 0; font: 1.2rem/1.3 var(--font-heading); color: var(--gold) }

/* These can hold a keeper's name, which keeps its inner spaces and may have nowhere to break. */
b, h2, .name, .caption, .bulletin, dialog p { white-space-collapse: preserve; overflow-wrap: anywhere }

dialog h2 { margin-bottom: 1rem }

.page { max-width: 90rem; margin: 0 auto; background: var(--night) }
main { display: grid; gap: 0.9rem; max-width: none; padding: 0 var(--gutter) 3rem }
.panel { min-width: 0; padding: 0.8rem 1rem 1rem; border-radius: 12px; background: var(--panel) }

.charts { display: grid; align-content: start; gap: 0.7rem }
.desk { display: grid; grid-template-columns: minmax(0, 1fr) 21.5rem; gap: 0.9rem }

@media (max-width: 60rem) {
  .desk { grid-template-columns: minmax(0, 1fr) }
}

/* The chart's rows share these columns, so that a time of day lines up all the way down. */
.chart-row {
  display: grid;
  grid-template-columns: 2.2rem minmax(0, 1fr) 2.9rem;
  align-items: center;
  gap: 0.5rem;
  font-size: 0.68rem;
  line-height: 1;
  color: var(--muted-foreground);
  font-variant-numeric: tabular-nums;
}

.chart-row > span { text-align: right; white-space: nowrap }

@media (max-width: 40rem) {
  .panel { padding-inline: 0.7rem }
  .chart-row { grid-template-columns: 1.3rem minmax(0, 1fr) 2.4rem; gap: 0.3rem }
}
