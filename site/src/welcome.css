.welcome { display: flex; flex-wrap: wrap; gap: 2rem 4rem; place-content: center; align-items: center; max-width: 62rem; min-height: 90dvh; margin-inline: auto; padding: 1.5rem }
.stack { flex: 1 1 22rem }
h1 { font-size: clamp(2rem, 5vw, 3rem); line-height: 1.1 }
.lead { font-size: 1.25rem }
svg { max-width: 20rem }
.axis { fill: none; stroke: var(--input) }
.middle { stroke: var(--foreground); stroke-width: 3 }
circle { fill: var(--primary-text) }
.mine { fill: var(--mine) }
