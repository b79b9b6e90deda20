.sky { position: absolute; inset: 0; overflow: hidden; background: linear-gradient(#101a3a, #24366a 75%) }
.sky > * { position: absolute }
.stars, .daytime, .twilight { inset: 0 }
.daytime { background: linear-gradient(#4a86b4, #b4d2cf 75%) }
.twilight { background: linear-gradient(#4a3f7866, #e9895c 72%) }

/* The tiles' sizes have no common factor, so no pattern shows. */
.stars {
  background:
    radial-gradient(circle at 20% 30%, #fffc 0.8px, transparent 1.6px) 0 0 / 173px 113px,
    radial-gradient(circle at 70% 15%, #fff8 0.6px, transparent 1.3px) 0 0 / 97px 149px,
    radial-gradient(circle at 45% 65%, #cdf9 0.6px, transparent 1.3px) 0 0 / 131px 71px;
}

.sun, .moon { width: 40px; height: 40px; border-radius: 50%; translate: -50% -50% }
.sun { background: #fff6d6; box-shadow: 0 0 50px 22px #ffeaa699 }
.moon { box-shadow: inset -9px -5px 0 0 #eef0dc; filter: drop-shadow(0 0 10px #dfe8ff99) }

svg { bottom: -2px; width: 100%; height: 7.6rem; overflow: visible }
.far { fill: #10232f99 }
.near { fill: #0e1b26 }

.firefly { width: 4px; height: 4px; border-radius: 50%; background: #f6ffb0; box-shadow: 0 0 9px 4px #d6f55a99; animation: wander 6s ease-in-out infinite }

@keyframes wander {
  0%, 100% { translate: -12px 8px; opacity: 0 }
  30%, 60% { opacity: 1 }
  90% { translate: 14px -12px; opacity: 0 }
}

/* At thirty days a minute the sky would flash. */
@media (prefers-reduced-motion: reduce) {
  .daytime, .twilight, .sun, .moon { display: none }
  .firefly { animation: none }
}
