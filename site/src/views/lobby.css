.lobby {
  display: grid;
  grid-template-columns: minmax(0, 1fr);
  gap: 1.5rem;
  max-width: 62rem;
  margin-inline: auto;
  padding: 1.5rem 1rem 3rem;
}

header { display: grid; justify-items: center; gap: 1.4rem }
.eyebrow { color: var(--green); text-align: center }

h1 {
  padding: 0.42em 0.7em;
  border-radius: 0.25em;
  outline: 0.06em solid var(--enamel);
  outline-offset: -0.18em;
  color: var(--enamel);
  background: linear-gradient(160deg, #ffffff24 38%, transparent 38.2%), var(--red);
  box-shadow: var(--shadow);
  font: 700 clamp(1.9rem, 9.4vw, 4.2rem) / 1 var(--font-sign);
  text-align: center;
  text-transform: uppercase;
  transform-origin: 50% -30%;
  rotate: -1.5deg;
  animation: settle 1.8s ease-in-out;
}

h1 span { display: block }

@keyframes settle {
  0% { rotate: 3deg }
  35% { rotate: -3.5deg }
  70% { rotate: -0.5deg }
}

.greeting { display: flex; align-items: center; gap: 1.1rem; max-width: 41rem; font-size: 1.05rem }
.greeting b { display: block; font: italic 700 1.35rem var(--font-heading) }

.specimens {
  display: grid;
  grid-template-columns: repeat(auto-fit, minmax(14rem, 1fr));
  gap: 1rem;
  padding: 0;
  list-style: none;
}

.specimens li { overflow: hidden; margin: 0; border-radius: 6px; background: var(--paper); box-shadow: var(--shadow); font-size: 1.1rem }
.sample { padding: 0.8rem 1rem 1rem; background: #e6eadb }
.specimens p { padding: 0.7rem 0.75rem; font-size: 0.92rem; text-align: center }
.specimens b { display: block }
.small-print { margin-top: -0.75rem; color: var(--faded); font-size: 0.9rem; text-align: center }
