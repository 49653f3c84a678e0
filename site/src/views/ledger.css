dl { display: grid; grid-template-columns: repeat(auto-fit, minmax(5.5rem, 1fr)); gap: 0.5rem }
dl > div { display: block; padding: 0.5rem; background: #24493b0f; text-align: center }
dt { color: var(--faded); font-size: 0.85rem }
dd { font: 700 1.6rem var(--font-sign) }
.miniature { width: 6.5rem }
