/* Its parts come and go as she takes hold, and a touch on one that has gone never reaches the field. */
.ring { pointer-events: none }

.track, .turn, .guide { fill: none; stroke: var(--cream); stroke-linecap: round }
.track { stroke-width: 6; opacity: 0.18 }
.turn { stroke-width: 6; opacity: 0.55 }
.turn.counted { opacity: 1 }
.ready .turn { stroke: #b6ff9e; stroke-width: 9 }

.guide { stroke-width: 3; stroke-dasharray: 0 3; opacity: 0.8 }
.ghost-pointer { fill: var(--cream) }

text { fill: var(--cream); text-anchor: middle; font: 600 38px var(--font-heading) }
.invitation { font: italic 16px var(--font-heading) }

@media (prefers-reduced-motion: no-preference) {
  .ghost-pointer { animation: orbit 1s linear infinite }
}

@keyframes orbit { to { rotate: 360deg } }
