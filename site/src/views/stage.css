.stage { position: relative; min-height: 0; overflow: hidden; user-select: none; -webkit-user-select: none }
.stage > :global(svg) { position: absolute; inset: 0; width: 100%; height: 100%; max-width: none }

#field { cursor: grab; touch-action: none; will-change: transform }
#field.holding { cursor: grabbing }

/* A press passes through all that's drawn, to the field or to a friend who can be stopped. So a
   swing can't shield her, and a touch can't be lost on a shape that then goes. */
#field > :global(*) { pointer-events: none }

#chord {
  position: absolute;
  top: 14px;
  left: 50%;
  translate: -50%;
  margin: 0;
  font: italic 2.4rem / 1.2 var(--font-heading);
  white-space: nowrap;
  text-shadow: 0 0 22px var(--sharp);
  pointer-events: none;
  animation: dawn 1.5s ease-in;
}

@keyframes dawn { from { opacity: 0 } }

@variant narrow {
  #chord { top: min(104px, 27vw); left: 3vw; translate: none; max-width: 26vw; font-size: min(1.7rem, 4.5vw); white-space: normal }
}

@variant short {
  #chord { top: 8px; font-size: min(1.3rem, 2.7vw) }
}

@variant tiny {
  #chord { top: 34px; left: 8px; translate: none; max-width: none; font-size: 0.9rem }
}
