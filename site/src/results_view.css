.pass-mark { display: flex; flex-wrap: wrap; gap: 1rem 3.5rem; align-items: center; padding: 1.5rem }
.pass-mark > .stack { flex: 1 1 22rem; --gap: .4rem }
.mark { color: var(--muted-foreground); font-size: 1.1rem }
.mark b { color: var(--primary-text); font: 700 5rem/1.1 var(--font-heading) }

.ruler { height: 1.5rem; border-radius: .3rem; background: var(--primary-text); print-color-adjust: exact }
.failing { position: relative; height: 100%; border-radius: .25rem 0 0 .25rem; background: var(--border) }
.failing::after { content: ""; position: absolute; inset: -.45rem -2px -.45rem auto; width: 4px; border-radius: 2px; background: var(--foreground) }
.bands { max-width: none; font-weight: 500 }

.facts { display: grid; grid-template-columns: repeat(auto-fill, minmax(8rem, 1fr)); gap: .75rem; margin-top: .75rem }
dt { color: var(--muted-foreground); font-size: .85rem; font-weight: 400 }
dd { margin: 0; font-size: 1.25rem; font-weight: 600 }

.disputed { display: grid; grid-template-columns: repeat(auto-fit, minmax(min(19rem, 100%), 1fr)); gap: 1rem; padding: 0; list-style: none }
.disputed li { display: flex; flex-direction: column; gap: .75rem; margin: 0; break-inside: avoid }
.at-foot { margin-top: auto }
.sum { max-width: none; font-size: 1.1rem; text-align: end }
