.veranda {
  position: relative;
  display: grid;
  grid-template-columns: repeat(6, minmax(0, 1fr));
  overflow: hidden;
  padding: 0 1.5%;
  border-top: 7px solid #5a4126;
  border-radius: 6px 6px 12px 12px;
}

.cage {
  position: relative;
  display: grid;
  grid-template-columns: minmax(0, 1fr);
  justify-items: center;
  align-content: start;
  gap: 0;
  padding: 0 0 0.5rem;
  border-radius: 0;
  background: none;
  text-align: center;
  outline-offset: -3px;
}

.cage:hover { background: linear-gradient(transparent 40%, #ffffff12) }

.cage[aria-pressed="true"] {
  background: linear-gradient(transparent 35%, color-mix(in srgb, var(--cage) 24%, transparent));
  box-shadow: inset 0 -3px var(--cage);
}

svg { width: min(92%, 9.2rem); height: auto; overflow: visible; fill: none; stroke-linecap: round }
.name { max-width: 100%; font: 1.05rem/1.3 var(--font-heading); color: var(--cage) }
.doing { font-size: 0.72rem; line-height: 1.3; color: #a9b4c6 }
.doing.singing { color: white }
.doing.singing::before { content: "♪ " }

.cord { stroke: #b99a66; stroke-width: 1.5 }
.air { fill: #0c142640 }
.twig { stroke: #7b5b38; stroke-width: 3.5 }
.bamboo { stroke: #c9a76c; stroke-width: 2.6 }
.bar { stroke-width: 1; opacity: 0.55 }
.tray { fill: #5a4126; stroke: none }
.ribbon { stroke: var(--cage); stroke-width: 1.5 }

.blind { translate: 0 -112px; transition: translate 0.35s }
.shaded .blind { translate: 0 0 }
.blind rect { fill: #0a0c16 }
.blind path { stroke: #232a45; stroke-width: 1.5 }

.lamplight { fill: #e99c38; opacity: 0; mask-image: radial-gradient(closest-side, #000, #0003); transition: opacity 0.25s }
.lamplit .lamplight { opacity: 0.8 }
.lantern { stroke: #5a4126; stroke-width: 2 }
.lantern ellipse { fill: #6e6250; stroke: none; transition: fill 0.25s }
.lamplit .lantern ellipse { fill: #fff3cb; filter: drop-shadow(0 0 7px #ffe9a8) }
.ribs { stroke-width: 0.6; opacity: 0.5 }

.ripples circle { stroke: var(--cage); stroke-width: 1.2; opacity: 0.5 }
.ripples circle:nth-child(2) { opacity: 0.3 }
.ripples circle:nth-child(3) { opacity: 0.15 }

@media (prefers-reduced-motion: no-preference) {
  .moving circle { r: 80px; animation: spread 1.8s linear infinite }
  .moving circle:nth-child(2) { animation-delay: -0.6s }
  .moving circle:nth-child(3) { animation-delay: -1.2s }
}

@keyframes spread { from { scale: 0.3; opacity: 0.9 } to { scale: 1.1; opacity: 0 } }

@media (max-width: 40rem) {
  .veranda { grid-template-columns: repeat(3, minmax(0, 1fr)) }
  svg { width: min(80%, 6rem) }
  .name { font-size: 0.95rem }

  /* The upper row's words are against the sky, which is pale by day. */
  .name, .doing { width: min(6.6rem, 100%); background: #0e1b26c4 }
  .name { border-radius: 6px 6px 0 0 }
  .doing { padding-bottom: 2px; border-radius: 0 0 6px 6px; font-size: 0.66rem }
}
