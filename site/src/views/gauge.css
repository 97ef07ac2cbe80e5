.track { position: relative; height: 44px }

.ladder { display: flex; height: 100%; margin: 0; padding: 0; list-style: none }
.ladder li {
  position: relative;
  flex: 1 1 0;
  display: grid;
  place-items: center;
  min-width: 0;
  margin: 0;
  font-weight: 600;
  color: var(--cream);
  isolation: isolate;
}
/* The rungs have no gap between them, so that their edges are exactly the thresholds. */
.ladder li::before {
  content: "";
  position: absolute;
  inset: 0 2px;
  z-index: -1;
  border-radius: 9px;
  background: var(--panel);
  transition: background 0.12s;
}
.ladder li[aria-current="true"] { color: inherit }
.ladder li[aria-current="true"]:not(.quiet)::before { background: currentColor; box-shadow: 0 0 18px -2px currentColor }
.ladder li[aria-current="true"] span { color: var(--night) }
.ladder li.quiet { color: var(--dim); font-weight: 400; font-style: italic }

.winding {
  display: flex;
  align-items: center;
  justify-content: space-between;
  padding: 0 6px;
  border-radius: 9px;
  background: var(--panel);
}
/* The stripes pass behind a plain patch under each word. */
.winding span, .winding b {
  position: relative;
  padding: 0 6px;
  border-radius: 6px;
  background: var(--panel);
  color: var(--cream);
  line-height: 1.3;
}
.winding span { font-style: italic }
.winding b { font-weight: 600 }
.twist {
  position: absolute;
  top: 0;
  bottom: 0;
  opacity: 0.4;
  background: repeating-linear-gradient(115deg, currentColor 0 6px, transparent 6px 10px);
}

.needle {
  position: absolute;
  top: calc(100% - 4px);
  translate: -50%;
  width: 14px;
  height: 11px;
  background: var(--cream);
  clip-path: polygon(50% 0, 100% 100%, 0 100%);
}

.readout {
  display: flex;
  justify-content: space-between;
  margin: 10px 4px 0;
  color: var(--dim);
  font-size: 0.8rem;
  font-variant-numeric: tabular-nums;
}

@variant phone {
  .track { height: 32px; font-size: 0.8rem }
  .readout { margin-top: 6px; font-size: 0.72rem }
  .needed::after { top: -3px; right: 1px }
}

@variant tiny {
  .track { height: 20px; font-size: 0.72rem }
  .needle { height: 7px }
  .readout { margin-top: 3px; line-height: 1.2 }
}
