.stage { position: relative; min-height: 0; overflow: hidden; user-select: none; -webkit-user-select: none }
.stage > :global(svg) { position: absolute; inset: 0; width: 100%; height: 100%; max-width: none }

#field { cursor: grab; touch-action: none; will-change: transform }
#field.holding { cursor: grabbing }
