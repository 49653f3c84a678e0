.interval {
  position: absolute;
  z-index: 2;
  top: 50%;
  left: 50%;
  display: grid;
  gap: min(0.8rem, 1.6dvh);
  width: min(27rem, 100vw - 1.5rem);
  padding: min(1.5rem, 3dvh) 1.4rem;
  background: var(--paper);
  box-shadow: var(--shadow);
  font-size: 1rem;
  text-align: center;
  translate: -50% -50%;
}

.interval h2 { font-size: 1.5rem }
.assignment { font-weight: 700; line-height: 1.25; overflow-wrap: anywhere }
.instructions { line-height: 1.2 }
.interval small { color: var(--faded) }

@media (max-width: 36rem) {
  .interval { top: -0.5rem; translate: -50% 0 }
}

/* A name makes the card taller, and would push its buttons out of a short window. */
@media (max-height: 29rem), (max-width: 24rem) and (max-height: 35rem) {
  .interval:has(.assignment) { position: fixed; top: auto; bottom: 0.25rem; translate: -50% 0 }
}

/* In the very shortest, so would the instructions alone. */
@media (max-height: 18rem) {
  .interval:has(.instructions) { position: fixed; top: auto; bottom: 0.25rem; translate: -50% 0 }
}
