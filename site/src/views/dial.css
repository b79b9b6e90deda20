.dial { flex: none; width: 5.2rem; height: 5.2rem; fill: none }
.ring { stroke-width: 10 }
.early { stroke: var(--delay) }
.late { stroke: var(--advance) }
.daytime { stroke: #39445c }
.song { stroke: var(--cage); stroke-width: 7 }
.hand { stroke: white; stroke-width: 2.5; stroke-linecap: round }
circle { fill: white }
