.desk {
  --sign-width: min(44vw, 20rem, 39dvh);
  --room-width: min(100% - 1rem, var(--sign-width) * 2.4);
  --supervisor-size: min(7.5rem, 15dvh, 22vw);
  display: grid;
  grid-template: auto 1fr auto 2fr auto / minmax(0, 1fr);
  justify-items: center;
  min-height: 100dvh;
  overflow: hidden;
  user-select: none;
}

header {
  display: flex;
  align-items: center;
  gap: min(1rem, 2.5vw);
  width: 100%;
  padding: 0.45rem 1rem;
  color: var(--paper);
  background: var(--green);
  white-space: nowrap;
}

h1 { font-family: var(--font-sans) }
.tally { min-width: 3.4em; font-variant-numeric: tabular-nums; text-align: right }
.punches { display: flex; flex: 1; align-items: center; gap: 0.25vw }
.punches i { flex: 1; height: 0.8rem; border-radius: 1px; background: #ffffff22 }
.punches .filed { background: var(--brass) }
.punches .misfiled { height: 0.2rem; background: var(--paper) }

.orders { display: flex; align-items: center; align-self: end; gap: 1rem; padding-top: 1.5dvh }

.rule {
  width: 8.4em;
  border: 4px solid var(--paper);
  border-radius: 6px;
  background: var(--paper);
  box-shadow: var(--shadow);
  font-size: min(2.4rem, 7vw, 5.2dvh);
  text-align: center;
}

.rule .eyebrow { display: block; padding-bottom: 2px }
.flap { transform-origin: top; animation: flap 0.16s ease-out }

@keyframes flap {
  from { transform: perspective(30rem) rotateX(-80deg) }
}

/* Its height is fixed, so that a remark never moves the wall. */
.remark {
  display: grid;
  align-content: center;
  height: min(4.2rem, 10dvh);
  padding-inline: 1rem;
  font: italic clamp(1rem, min(4vw, 3dvh), 1.3rem) / 1.2 var(--font-heading);
  text-align: center;
}

.room { position: relative; align-self: start; width: var(--room-width); margin-bottom: 2dvh }

.stamp {
  position: absolute;
  top: 6%;
  right: -2%;
  padding: 0 0.4em;
  border: 0.16em double;
  border-radius: 0.2em;
  color: #1c6b42;
  background: var(--paper);
  font: 700 calc(var(--sign-width) / 11) / 1.4 var(--font-typed);
  text-transform: uppercase;
  rotate: 8deg;
  animation: thump 0.09s ease-in;
}

.stamp.refused { color: var(--brass); background: var(--soot) }

@keyframes thump {
  from { scale: 2; opacity: 0 }
}

@media (max-width: 36rem) {
  .punches { gap: 0 }
  .room { margin-top: 3dvh }
}

/* There's no room for the strip beside the buttons, so it gets a line of its own. */
@media (max-width: 30rem) {
  header { flex-wrap: wrap; row-gap: 0.35rem }
  h1 { flex: 1 }
  .punches { order: 1; flex-basis: 100% }
  .punches i { height: 0.5rem }
}

/* A phone that's held sideways has no height to spare. */
@media (max-height: 24rem) {
  .desk { grid-template-rows: auto auto auto 1fr auto }
  .orders { padding-top: 2px }
  .room { margin-block: 0 }
}
