.rack { display: grid; grid-template-columns: repeat(5, minmax(0, 1fr)); gap: 6px }

button {
  position: relative;
  display: grid;
  justify-items: center;
  gap: 2px;
  padding: 6px 2px;
  border-radius: 12px;
  background: var(--panel);
  cursor: pointer;
  transition: background 0.15s, box-shadow 0.15s;
}
button:hover { background: var(--panel-lit) }
button[aria-pressed="true"] { background: var(--panel-lit); box-shadow: inset 0 0 0 2px currentColor }

svg { width: 100%; height: 40px }
span { color: var(--cream); font-size: 0.8rem }

@variant phone {
  button { gap: 0; padding: 3px 2px }
  svg { height: 28px }
}

@variant tiny {
  button { height: 26px; min-height: 0; padding: 0; align-content: center; border-radius: 9px }
  svg { display: none }
  .needed::after { top: -2px; right: 1px }
}
