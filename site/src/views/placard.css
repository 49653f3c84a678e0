.placard {
  display: flex;
  align-items: center;
  justify-content: center;
  gap: 0.4em;
  padding: 0.3em 0.5em;
  font-family: var(--font-sign);
  font-weight: 700;
  letter-spacing: 0.08em;
  line-height: 1.3;
  text-transform: uppercase;
}

.placard :global(svg) { flex: none; width: 1em; height: 1em; stroke-width: 2.6 }
.placard-ink { color: var(--enamel); background: var(--soot) }
.placard-position { color: var(--soot); background: var(--brass) }
.placard-arrow { color: var(--enamel); background: #2c7a52 }
