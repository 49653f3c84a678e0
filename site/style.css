@import "stet/look";

@palette { color: #24493b; gray: warm }

/* At the desk, red and blue mean ink and nothing else. The rest of the Ministry is green, brass and paper. */
:root {
  --red: #d0261c;
  --blue: #1552c9;
  --soot: #22281f;
  --faded: #545c4e;
  --green: #24493b;
  --brass: #e2b84f;
  --wall: #d5dcc6;
  --paper: #fbf6e7;
  --enamel: #fffdf6;
  --radius: 4px;
  --font-sans: "Gill Sans", "Gill Sans MT", "Segoe UI", Arial, sans-serif;
  --font-heading: Georgia, "Times New Roman", serif;
  --font-sign: "Helvetica Neue", Arial, sans-serif;
  --font-typed: "Courier New", Courier, monospace;
  --shadow: 0 1px 2px #0003, 0 8px 20px -6px #0004;
}

main {
  color: var(--soot);
  background:
    radial-gradient(ellipse 60% 30rem at 50% 0, #fffbe2b0, transparent),
    repeating-linear-gradient(90deg, transparent 0 46px, #24493b0a 46px 92px),
    var(--wall);
  min-height: 100dvh;
  outline: none;
}

h1, h2, h3, p, ul, dl, dd, figure { margin: 0 }

.eyebrow {
  font-size: 0.78rem;
  font-weight: 700;
  letter-spacing: 0.18em;
  text-transform: uppercase;
}

.paper {
  display: grid;
  grid-template-columns: minmax(0, 1fr);
  gap: 0.9rem;
  padding: 1.6rem clamp(1rem, 4vw, 2.2rem);
  background: var(--paper);
  box-shadow: var(--shadow);
}

.paper tr { --row-background: var(--paper) }
.paper th { background: var(--paper) }
.paper h2 { font-size: 1.5rem }
.note { color: var(--faded); font-size: 0.95rem }

.actions {
  display: flex;
  flex-wrap: wrap;
  justify-content: center;
  gap: 0.75rem;
}

.actions button {
  min-height: 3rem;
  padding-inline: 1.4rem;
  font-size: 1.05rem;
  font-weight: 600;
}

.actions button:not(.primary) { border: 1px solid #24493b66; background: var(--paper) }
.actions button:not(.primary):hover { background: white }

.ink-red { color: var(--red) }
.ink-blue { color: var(--blue) }

/* A message would cover the trays, and be read, so it waits for the next break. */
.running .messages, .running ~ #notices { display: none !important }

/* Stet makes room below the page for a notice of its own, even a hidden one, which would let the desk scroll. */
body:has(.desk) { padding-bottom: 0 }

.save-warning {
  position: fixed;
  z-index: 3;
  inset: auto 1rem 1rem;
  width: fit-content;
  margin-inline: auto;
  padding: 0.35rem 0.9rem;
  border-radius: var(--radius);
  color: var(--paper);
  background: var(--soot);
  box-shadow: var(--shadow);
  font-size: 0.875rem;
}

.save-warning button { margin-left: 0.4rem; color: var(--brass); font: inherit; text-decoration: underline }

/* A button that gets the focus is scrolled clear of the warning, and so can the page's end be. */
html:has(.save-warning) { scroll-padding-bottom: 6rem }
main:has(.save-warning):not(:has(.desk)) { padding-bottom: 3rem }

/* In a short window the card's buttons are at the foot. This leaves Mute and Pause free too. */
@media (max-height: 38rem) {
  .desk ~ .save-warning { inset: 0.2rem 8.5rem auto 0.2rem; margin: 0 }
}

@media (prefers-reduced-motion: reduce) {
  *, ::before, ::after { animation: none !important; transition: none !important }
}

/* Only the certificate is printed. */
@media print {
  main { min-height: 0; padding: 0 !important; background: none }
  .certificate ::placeholder { color: transparent }
  .report > :not(.certificate), .save-warning { display: none }
}
