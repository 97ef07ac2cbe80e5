.jumper { fill: #2f7f8f }
.collar { fill: #3d97a3 }
.knit { fill: none; stroke: #f6dfb8; stroke-width: 5; stroke-linecap: round; stroke-dasharray: 0 10 }
.sleeve { fill: none; stroke: #2f7f8f; stroke-width: 23; stroke-linecap: round }
.stripes { stroke: #3d97a3; stroke-linecap: butt; stroke-dasharray: 10 14 }

.neck { fill: #c97a5c }
.held .fist, .ear { fill: #e59470; stroke: #a2503f; stroke-width: 1.5 }
.fingers, .fold { fill: none; stroke: #a2503f; stroke-width: 2.2; stroke-linecap: round }

.hair { fill: #2b1735 }
.locks { fill: none; stroke: #53305a; stroke-width: 2; stroke-linecap: round }
.ribbon { fill: #f0565e }

.waves { fill: none; stroke: #3f8fe8; stroke-width: 3; stroke-linecap: round }
.waves.sharp { stroke: #f2622e }

.grass { fill: var(--night) }
