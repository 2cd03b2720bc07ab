.spread { display: block; width: calc(100% - 1rem); margin-inline: .5rem; overflow: visible }
.axis { stroke: var(--input) }
.range { stroke: var(--primary-text); stroke-width: 3; opacity: .45 }
.middle { stroke: var(--foreground); stroke-width: 2 }
circle { fill: var(--primary-text); stroke: var(--card) }
circle.mine { fill: var(--mine); stroke: var(--foreground); stroke-width: 1.5 }
text { fill: var(--muted-foreground); font-size: .72rem; text-anchor: middle }

.legend { display: flex; flex-wrap: wrap; gap: .25rem 1.1rem; font-size: .85rem; print-color-adjust: exact }
.legend span { display: flex; gap: .4rem; align-items: center }
.dot { width: .65rem; height: .65rem; border-radius: 50%; background: var(--primary-text) }
.dot.mine { border: 1.5px solid var(--foreground); background: var(--mine) }
.bar { width: 2px; height: 1rem; background: var(--foreground) }

@media print {
  :global(td) .spread { width: 6.5rem }
}
