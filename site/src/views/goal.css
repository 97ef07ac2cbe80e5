aside {
  position: absolute;
  top: 18px;
  right: 24px;
  display: grid;
  justify-items: end;
  gap: 8px;
  pointer-events: none;
}

.books { display: flex; gap: 6px }

.open {
  min-height: 38px;
  border: 0;
  border-radius: 19px;
  background: var(--glass);
  color: var(--cream);
  pointer-events: auto;
}
.open:hover { background: var(--panel-lit) }
.open b { color: var(--sharp) }

#goal { margin: 0; font: 1.2rem / 1.2 var(--font-heading) }
#goal small { color: var(--dim); font: inherit; font-style: italic }

.letters { display: flex; gap: 5px; margin: 0; padding: 0; list-style: none }
.letters li {
  display: grid;
  place-items: center;
  width: 32px;
  height: 32px;
  margin: 0;
  border: 1.5px dashed var(--dim);
  border-radius: 50%;
  background: var(--glass);
  font-weight: 600;
  transition: background 0.15s;
}
.letters .lit { border-color: transparent; background: var(--cream); color: var(--night) }
.letters .stray { border-color: transparent; color: #ff9d9d }

.pages { display: grid; grid-template-columns: repeat(2, minmax(0, 1fr)); gap: 6px }
.page {
  display: flex;
  align-items: center;
  justify-content: start;
  gap: 10px;
  padding: 8px 10px;
  border-radius: 12px;
  background: var(--panel);
  text-align: start;
  white-space: normal;
}
.page:hover, .page[aria-pressed="true"] { background: var(--panel-lit) }
.page[aria-pressed="true"] { box-shadow: inset 0 0 0 2px var(--sharp) }
.page small { display: block; color: var(--dim) }
.found :global(svg), .page .best { color: #b6ff9e }
.tunes { grid-template-columns: minmax(0, 1fr) }

@variant phone {
  aside { top: 8px; right: 12px; gap: 4px; --beside-tools: max(116px, 100vw - 220px) }
  .words { display: none }
  .books { gap: 4px }
  .open { gap: 4px; padding: 0 7px }
  #goal { max-width: var(--beside-tools); font-size: min(0.95rem, 4vw); text-align: end }
  .letters { flex-wrap: wrap; justify-content: end; gap: 3px; max-width: 40vw }
  .page { gap: 6px; padding: 6px 8px; font-size: 0.85rem }
  .letters li { width: 24px; height: 24px; font-size: 0.75rem }
}

@variant upright-phone {
  /* This puts the letters below Stop all. */
  #goal { min-height: 28px }
  .letters { max-width: 60vw }
}

@variant tiny {
  aside { top: 4px; right: 6px; gap: 2px }
  .open { height: 28px; min-height: 0; padding: 0 8px; font-size: 0.8rem }
  #goal { max-width: none; min-height: 0; font-size: 0.8rem }
  .letters { gap: 2px }
  .letters li { width: 18px; height: 18px; font-size: 0.65rem; line-height: 1 }
}
