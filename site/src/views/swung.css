.wake { opacity: 0.35; transition: opacity 0.2s }
.wake.sounding { opacity: 1 }
.fan { fill: currentColor; opacity: 0.04 }
.rim { fill: none; stroke: currentColor; stroke-width: 3; stroke-linecap: round; opacity: 0.24 }

.bore, .ribs, .shine { fill: none; stroke: currentColor }
.bore { stroke-width: 13 }
.shade { stroke: #2a1040; opacity: 0.4 }
.ribs { stroke-width: 17; stroke-dasharray: 3.6 2.6 }
.shine { stroke: white; stroke-width: 3; stroke-dasharray: 3.6 2.6; opacity: 0.55 }
.lip { fill: currentColor }
.mouth { fill: #2a1040 }

.strand { fill: none; stroke: #fff1d6; stroke-width: 1.5; stroke-linejoin: round }
.wood { fill: currentColor; stroke: #2a1040; stroke-width: 1 }
.back .wood { fill: color-mix(in srgb, currentColor 62%, #2a1040) }
.carving { fill: none; stroke: #2a1040; stroke-width: 2.2; stroke-linecap: round; opacity: 0.7 }
.back .carving { stroke: #fff1d6 }
