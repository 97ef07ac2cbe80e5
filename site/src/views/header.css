header { position: absolute; top: 18px; left: 24px; pointer-events: none }
h1 { margin: 0; font: 600 1.7rem / 1.1 var(--font-heading); letter-spacing: 0; color: var(--cream) }
h1 em { font-weight: 400; color: var(--sharp) }

.tools { display: flex; gap: 6px; margin-top: 10px }
.tool {
  min-width: 38px;
  min-height: 38px;
  padding: 0 10px;
  border: 0;
  border-radius: 19px;
  background: var(--glass);
  color: var(--cream);
  pointer-events: auto;
}
.tool:hover, .tool[aria-pressed="true"] { background: var(--panel-lit) }

.notice {
  position: absolute;
  top: 20%;
  left: 50%;
  translate: -50%;
  width: max-content;
  margin: 0;
  padding: 10px 20px;
  border: 0;
  border-radius: 24px;
  background: var(--cream);
  color: var(--night);
  font-weight: 600;
}

/* With a mouse, the first press starts the sound in a moment, so there's nothing to ask for. */
@media (pointer: fine) {
  .untried { display: none }
  .held_back { animation: wait 1s step-end }
}

@keyframes wait { from { visibility: hidden } }

@variant phone {
  header { top: 12px; left: 12px }
  h1 { font-size: min(1.15rem, 4.4vw) }
}

/* Stop all would reach the books. */
@variant slim {
  .tool:not([aria-label]) :global(svg) { display: none }
}

/* The chord's name is beside it here. */
@variant short {
  h1 { font-size: min(1.15rem, 2.9vw) }
}

/* The sky may be full of a tune's steps and the chord's name, but no friend stands by her shoulders. */
@variant modest {
  .notice { grid-area: 1 / 1 / 2 / 2; top: auto; bottom: 6px; max-width: 11rem; padding: 6px 12px; font-size: 0.85rem }
}

/* This leaves room for a toast under it. */
@variant upright-phone {
  .notice { bottom: 54px }
}

@variant tiny {
  header { top: 4px; left: 6px }
  h1 { display: none }
  .tools { gap: 4px; margin: 0 }
  .tool { min-width: 28px; height: 28px; min-height: 0; padding: 0 6px; font-size: 0.8rem }

  .notice {
    bottom: 3px;
    max-width: 7.5rem;
    min-height: 0;
    padding: 5px 8px;
    border-radius: 14px;
    font-size: 0.72rem;
    line-height: 1.25;
  }
}
