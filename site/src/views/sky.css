.ribbons { stroke-linejoin: round }

path {
  fill: currentColor;
  fill-opacity: 0.72;
  stroke: currentColor;
  stroke-opacity: 0.13;
  stroke-width: 9;
}

/* A growl lies low, where the sky is too bright for its own color. */
.growl { color: #5a2160; fill-opacity: 0.6 }

@media (prefers-reduced-motion: reduce) {
  path { display: none }
}
