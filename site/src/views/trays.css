.desktop {
  z-index: 1;
  width: 100%;
  padding-bottom: 5dvh;
  background: linear-gradient(transparent 35%, #3c2715 35% 37%, #7a5230 37%, #96683d 90%, #4d321b 90%);
}

/* In a short window the signs shrink, but a tray stays as wide as its label needs. */
.trays {
  --tray-width: max(var(--sign-width), min(44vw, 9rem));
  display: flex;
  justify-content: space-between;
  width: max(var(--room-width), var(--tray-width) * 2 + 1rem);
  margin-inline: auto;
}

.tray {
  position: relative;
  display: grid;
  grid-template-columns: minmax(0, 1fr);
  place-items: center;
  align-content: center;
  gap: 1.2dvh;
  width: var(--tray-width);
  height: auto;
  min-height: min(8rem, 16dvh);
  padding: 1.2dvh 0.5rem;
  border-radius: 4px 4px 14px 14px;
  color: var(--paper);
  background: linear-gradient(#47755f 0 6px, #31594a 6px, #1f3f33);
  box-shadow: 0 8px 12px #0006;
  touch-action: manipulation;
}

.tray:active { translate: 0 3px }

.sheets {
  position: absolute;
  inset: auto 7% 100%;
  max-height: 4dvh;
  background: repeating-linear-gradient(0deg, #b3ab92 0 1px, var(--enamel) 1px 4px);
}

.label {
  display: flex;
  align-items: center;
  justify-content: center;
  gap: 0.4em;
  width: min(100%, 10em);
  padding-block: 0.4em;
  border: 3px solid var(--brass);
  color: var(--soot);
  background: var(--paper);
  font: 700 clamp(0.9rem, var(--sign-width) / 15, 1.4rem) / 1.3 var(--font-sign);
  white-space: nowrap;
}

.label :global(svg), .blot { flex: none; width: 1.25em; height: 1.25em }
.blot { border-radius: 0 50% 50%; background: currentColor; rotate: 45deg; scale: 0.9 }
.keys { font-size: 0.85rem }
.keys kbd { padding: 0.1em 0.55em; color: var(--soot); background: var(--paper); font: 700 0.95rem var(--font-sign) }

@media (hover: none) and (pointer: coarse), (max-height: 28rem) {
  .keys { display: none }
}
