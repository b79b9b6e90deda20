.traits { display: grid; font-size: 0.75rem; font-weight: 400; line-height: 1.35; color: var(--muted-foreground); white-space: nowrap }
.traits span span { color: var(--foreground) }

.insect {
  --deep: color-mix(in srgb, var(--cage) 62%, #1b1408);
  --pale: color-mix(in srgb, var(--cage) 55%, white);
  stroke-linecap: round;
  stroke-linejoin: round;
}

.shell { fill: var(--cage) }
.shadowed { fill: var(--deep) }
.thigh { fill: var(--pale); stroke: var(--deep); stroke-width: 0.7 }
.eye { fill: #241610; stroke: var(--pale); stroke-width: 0.8 }
.glass { fill: var(--pale); fill-opacity: 0.4; stroke: var(--pale); stroke-width: 0.9 }
.legs, .marks, .veins, .feelers { fill: none }
.legs { stroke: var(--cage); stroke-width: 1.6 }
.marks { stroke: #1b140870; stroke-width: 0.9 }
.veins { stroke: var(--pale); stroke-width: 0.5 }
.feelers { stroke: var(--pale); stroke-width: 0.8 }

.wing { transform-origin: 6px -8px; rotate: 7deg }
.leaf { transform-origin: 14px -2px }

@media (prefers-reduced-motion: no-preference) {
  .singing .wing { animation: buzz 70ms infinite alternate }
  .singing .leaf { animation: rasp 110ms infinite alternate }
}

@keyframes buzz { from { rotate: 2deg } to { rotate: -5deg } }
@keyframes rasp { from { rotate: 4deg } to { rotate: 11deg } }
