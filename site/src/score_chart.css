figure { margin: 0 }
figcaption { font-size: .85rem }

.plot { position: relative; display: flex; height: 11rem; margin: 1.5rem .5rem 1.25rem 2.5rem; border-top: 1px dashed var(--border); border-bottom: 1px solid var(--input); print-color-adjust: exact }
.slot { position: relative; display: flex; flex: 1; align-items: end; min-width: 0 }
.bar { flex: 1; min-height: 2px; margin-inline: 1px; border-radius: 2px 2px 0 0; background: var(--input) }
.bar.passes { background: var(--primary-text) }

.scale, .tick { position: absolute; color: var(--muted-foreground); font-size: .72rem; white-space: nowrap }
.scale { top: 0; right: calc(100% + .35rem); translate: 0 -50% }
.tick { top: calc(100% + .2rem); left: 50%; translate: -50% }

/* The line's label goes on whichever side has more room. */
.mark-line { position: absolute; inset: -1.5rem auto -.25rem -1px; width: 2px; background: var(--foreground) }
.mark-line b { position: absolute; left: .45rem; font-size: .85rem; line-height: 1.2; white-space: nowrap }
.mark-line.is-late b { right: .45rem; left: auto }

@media (width > 48rem) {
  .plot { height: 15rem }
}
