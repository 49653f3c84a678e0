.trend { display: grid; grid-template-columns: max-content minmax(0, 1fr); align-items: center; column-gap: 0.75rem }
figcaption { grid-column: 1 / -1; padding-block: 0.4rem }
.stage { font-size: 0.9rem; line-height: 1.25 }
.stage b { display: block }
svg { display: block; grid-column: 2; width: 100%; overflow: visible }
svg[role="img"] { height: 44px; background: #24493b0c }
.reach { stroke: var(--brass); stroke-width: 12 }
.zero { stroke: var(--soot) }
circle { fill: var(--green) }
text { fill: var(--faded); font-size: 0.75rem; text-anchor: middle }
