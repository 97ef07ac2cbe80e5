.track, .turn, .guide { fill: none; stroke: var(--cream); stroke-linecap: round }
.track { stroke-width: 6; opacity: 0.18 }
.turn { stroke-width: 6; opacity: 0.55 }
.turn.counted { opacity: 1 }
.ready .turn { stroke: #b6ff9e; stroke-width: 9 }

.guide { stroke-width: 3; stroke-dasharray: 0 3; opacity: 0.8 }
.ghost-pointer { fill: var(--cream) }

text { fill: var(--cream); text-anchor: middle; font: 600 38px var(--font-heading) }
.note-name { stroke: var(--night); stroke-width: 6; stroke-linejoin: round; paint-order: stroke }
.invitation { font: italic 16px var(--font-heading) }

.trail { fill: none; stroke: #eaff70; stroke-width: 4; stroke-linecap: round; stroke-dasharray: 0 8; opacity: 0.7 }
.glow { fill: #eaff70; opacity: 0.35 }
.wings { fill: white; opacity: 0.8 }
.lamp { fill: #eaff70; stroke: var(--night); stroke-width: 1.5 }
.head { fill: var(--night) }

@media (prefers-reduced-motion: reduce) {
  .firefly { visibility: hidden }
}

@media (prefers-reduced-motion: no-preference) {
  .ghost-pointer { animation: orbit 1s linear infinite }
  .outshone { visibility: hidden }
}

@keyframes orbit { to { rotate: 360deg } }
