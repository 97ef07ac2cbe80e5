@import "stet/look";
@import "./sizes.css";

@palette { color: #8a63e8 }

:root {
  --night: #171233;
  --panel: #261f4b;
  --panel-lit: #372d66;
  --glass: rgb(38 31 75 / 0.72);
  --cream: #fff1d6;
  --sharp: #ffb35c;
  --flat: #7cc4ff;
  --dim: #b9addb;
  --font-heading: "Iowan Old Style", "Palatino Linotype", Palatino, Georgia, serif;
}

body { margin: 0; background: var(--night) }

main {
  position: relative;
  display: grid;
  grid-template: minmax(0, 1fr) auto / minmax(0, 1fr);
  height: 100dvh;
  color: var(--cream);
  background: var(--night);
}

.dock {
  display: grid;
  grid-template-columns: minmax(0, 3fr) minmax(0, 4.4fr) minmax(0, 2.4fr);
  gap: 8px 28px;
  align-items: start;
  box-sizing: border-box;
  width: 100%;
  max-width: 1280px;
  margin: 0 auto;
  padding: 10px 24px 16px;

  /* This covers the seam where the picture ends between two pixels. */
  position: relative;
  box-shadow: 0 -1px 0 var(--night);
}

.coach {
  grid-column: 1 / -1;
  margin: 0 0 4px;
  font: 1.2rem / 1.3 var(--font-heading);
  text-align: center;
}
.coach.ready { color: #b6ff9e }

/* A star marks an instrument or a note that her chord still needs, or her tune's due step does. */
.needed::after {
  content: "";
  position: absolute;
  top: 3px;
  right: 5px;
  width: 9px;
  height: 9px;
  background: var(--cream);
  clip-path: polygon(50% 0, 62% 38%, 100% 50%, 62% 62%, 50% 100%, 38% 62%, 0 50%, 38% 38%);
}

.toasts { --toasts-inset: 9.5rem 1.5rem auto auto }

dialog, .toast { background: #1d1740; color: var(--cream) }
dialog p { color: inherit }
dialog { width: min(31rem, 100vw - 1rem); border-radius: 18px }
dialog h2 { font: 600 1.5rem var(--font-heading) }
dialog footer button { border: 0; background: var(--panel-lit) }

dialog h2:focus { outline: none }
dl.shortcuts { font-size: 0.85rem }

@media (pointer: coarse) {
  dl.shortcuts { display: none }
}

@variant tablet {
  .dock { grid-template-columns: minmax(15.5rem, 3fr) minmax(0, 4.4fr); gap: 8px 16px }
}

@variant upright-phone {
  .dock { grid-template-columns: minmax(0, 1fr); padding: 4px 10px 10px }

  /* It always has room for two lines, so that the picture doesn't jump under a finger. */
  .coach { display: grid; place-items: center; min-height: 2.6em; margin: 0; font-size: 1rem }

  /* Down by her shoulders, they're clear of a tune's steps and the friends who cheer it. */
  .toasts { --toasts-inset: auto 10px 186px 10px; width: auto; max-width: none }
}

@variant short {
  .dock { gap: 4px 16px; padding: 2px 12px 6px }
  .coach { margin: 0; font-size: 0.95rem }
  .toasts { --toasts-inset: 84px auto auto 12px; width: 38vw; min-width: 0 }
}

@variant phone {
  .toast { min-height: 0; padding: 2px 2px 2px 12px; font-size: 0.85rem; line-height: 1.15 }
}

@variant tiny {
  .dock { grid-template-columns: minmax(0, 1fr); gap: 3px; padding: 0 6px 2px }
  .coach { display: grid; place-items: center; min-height: 2lh; font-size: 0.8rem; line-height: 1.15 }

  /* There's room for only the latest toast, in the sky to the left of the ring. */
  .toasts { --toasts-inset: 45px auto auto 6px; width: 40vw; min-width: 0 }
  .toast { gap: 0; min-height: 0; padding: 1px 0 1px 8px; font-size: 0.7rem; line-height: 1.05 }
  .toast button { width: 24px; min-width: 0; height: 24px; min-height: 0; margin: 0; padding: 0 }
  .toast:not(:last-child) { display: none }
}
