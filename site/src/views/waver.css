.waver {
  display: grid;
  grid-template: 22px 22px auto / auto minmax(0, 1fr);
  align-items: center;
  column-gap: 10px;
  color: var(--dim);
  font-size: 0.8rem;
}

.meter {
  position: relative;
  height: 16px;
  border-radius: 8px;
  background: linear-gradient(var(--dim) 0 0) center / 1px 100% no-repeat var(--panel);
}

i { position: absolute; top: 1px; width: 14px; height: 14px; translate: -50%; border-radius: 50%; background: var(--flat) }
i.sharp { background: var(--sharp) }

p { grid-column: 2; display: flex; justify-content: space-between; margin: 10px 0 0 }
p span:first-child { color: var(--flat) }
p span:last-child { color: var(--sharp) }

/* The waves at her ears show the same thing, so this gives way when there's little room. */
@variant tablet {
  .waver { display: none }
}
