.legs, .arm, .line, .eyes, .cheeks { fill: none; stroke-linecap: round; stroke-linejoin: round }
.legs { stroke: #191230; stroke-width: 7 }
.arm { stroke-width: 8 }
.line { stroke: #2a1040; stroke-width: 1.6 }
.line.open { fill: #2a1040 }
.eyes { stroke: #2a1040; stroke-width: 3.6 }
.cheeks { stroke: #f0565e; stroke-width: 5.5; opacity: 0.35 }

@media (prefers-reduced-motion: no-preference) {
  .eager, .cheering:not(.holding) { animation: hop 0.28s ease-out infinite alternate }
  .playing .head { animation: sway 1.6s ease-in-out infinite alternate }
  .doubtful .head { animation: sway 0.13s ease-in-out 6 alternate }
}

@keyframes hop { to { translate: 0 -7px } }
@keyframes sway { from { rotate: -7deg } to { rotate: 7deg } }
