figure {
  display: grid;
  grid-template-columns: 6.2rem minmax(0, 1fr);
  align-items: center;
  row-gap: 2px;
  padding-right: 0.6rem;
}

figcaption { display: flex; grid-column: 1 / -1; align-items: baseline; justify-content: space-between; padding-block: 0.4rem }
figcaption b { font-size: 1.2rem; white-space: nowrap }
svg { display: block; width: 100%; overflow: visible }
svg[role="img"] { height: 48px; background: #24493b0c }
.strip { font-size: 0.9rem; line-height: 1.25 }
.strip b { display: block }
.unit, text { color: var(--faded); fill: currentColor; font-size: 0.75rem; text-anchor: middle }
.grid { stroke: #24493b22 }
rect { fill: var(--brass); opacity: 0.55 }
circle { fill: #2c7a52; opacity: 0.6 }
.average { stroke: var(--soot); stroke-width: 4; stroke-linecap: round }

/* The scale's numbers would run together. */
@media (max-width: 26rem) {
  text:nth-of-type(even) { display: none }
}
