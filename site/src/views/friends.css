text { text-anchor: middle; font-size: 14px }
.name { fill: var(--dim); font-family: var(--font-heading); font-style: italic }

.stop { cursor: pointer; outline: none; pointer-events: auto }
.stop .reach { fill: transparent }
.stop:focus-visible .reach { stroke: var(--cream); stroke-width: 2 }
.stop text { fill: var(--night); font-weight: 700 }
.stop path { stroke: var(--night); stroke-width: 1.8; stroke-linecap: round; opacity: 0.6 }
.stop:hover path { opacity: 1; stroke-width: 2.6 }

.bubble { animation: rise 0.2s ease-out }
.bubble path { fill: var(--cream) }
.bubble text { fill: var(--night); font-weight: 700 }

@keyframes rise { from { opacity: 0; translate: 0 8px } }
