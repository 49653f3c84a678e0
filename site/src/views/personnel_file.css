.career { display: grid; grid-template-columns: minmax(0, 1fr); gap: 0.4rem }
.career h3 { font: 700 1.2rem var(--font-typed) }
.name { white-space: pre-wrap; overflow-wrap: anywhere }
