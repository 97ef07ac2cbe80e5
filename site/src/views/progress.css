.heading { display: flex; align-items: center; justify-content: end; gap: 10px }

#tune { margin: 0; font: 1.2rem / 1.2 var(--font-heading); white-space: nowrap }
#tune small { color: var(--dim); font: inherit; font-style: italic }

.leave {
  height: 28px;
  min-height: 0;
  padding: 0 10px;
  border: 0;
  border-radius: 14px;
  background: var(--glass);
  box-shadow: inset 0 0 0 1px var(--panel-lit);
  color: var(--cream);
  font-size: 0.8rem;
  pointer-events: auto;
}
.leave:hover { background: var(--panel-lit) }

.steps { display: flex; flex-wrap: wrap; justify-content: end; gap: 4px; margin: 0; padding: 0; list-style: none }
.steps li {
  position: relative;
  overflow: hidden;
  margin: 0;
  padding: 0 7px;
  border: 2px solid transparent;
  border-radius: 9px;
  background: var(--glass);
  color: var(--dim);
  font-weight: 600;
  line-height: 26px;
  white-space: nowrap;
}
.steps .done { background: var(--cream); color: var(--night) }
.steps .due { border-color: var(--sharp); background: var(--night); color: var(--cream) }
.steps .next { border: 2px dashed var(--dim); color: var(--cream) }
.steps i { position: absolute; inset: 0 auto 0 0; background: #a85a14 }
.steps span { position: relative }

@variant tablet {
  .steps { gap: 2px; max-width: 60vw }
  .steps li { padding: 0 2px; border-radius: 7px; font-size: 0.75rem; line-height: 18px }
}

@variant phone {
  .heading { flex-wrap: wrap; gap: 2px 8px; min-height: 28px; max-width: var(--beside-tools) }
  #tune { font-size: min(0.95rem, 4vw) }
  .leave { height: 24px; padding: 0 8px; font-size: 0.75rem }
}

@variant short {
  .steps { max-width: 40vw }
}

/* A second row would reach the friends. */
@variant low-upright {
  .steps li:not(.due, .next) { display: none }
}

@variant tiny {
  .heading { flex-direction: column; align-items: end }
  #tune { font-size: 0.8rem }
  .steps { flex-wrap: nowrap; max-width: none }
  .steps li { padding: 0 1px; font-size: 0.7rem; line-height: 13px }
  .steps li:not(.due, .next) { display: none }
}
