.heading { display: flex; align-items: center; justify-content: end; gap: 10px }

#tune { margin: 0; font: 1.2rem / 1.2 var(--font-heading); white-space: nowrap }
#tune small { color: var(--dim); font: inherit; font-style: italic }

.leave {
  height: 28px;
  min-height: 0;
  padding: 0 10px;
  border: 0;
  border-radius: 14px;
  background: var(--glass);
  box-shadow: inset 0 0 0 1px var(--panel-lit);
  color: var(--cream);
  font-size: 0.8rem;
  pointer-events: auto;
}
.leave:hover { background: var(--panel-lit) }

.steps { display: flex; flex-wrap: wrap; justify-content: end; gap: 4px; margin: 0; padding: 0; list-style: none }
.steps li {
  position: relative;
  overflow: hidden;
  margin: 0;
  padding: 0 7px;
  border: 2px solid transparent;
  border-radius: 9px;
  background: var(--glass);
  color: var(--dim);
  font-weight: 600;
  line-height: 26px;
  white-space: nowrap;
}
.steps .done { background: var(--cream); color: var(--night) }
.steps .due { border-color: var(--sharp); background: var(--night); color: var(--cream) }
.steps .next { border: 2px dashed var(--dim); color: var(--cream) }
.steps i { position: absolute; inset: 0 auto 0 0; background: #a85a14 }
.steps span { position: relative }
