@import "stet/look";

/* The colors are those of ink on an exam paper. */
@palette { color: #27478c; gray: warm }

:root {
  --font-heading: "Iowan Old Style", Charter, "Palatino Linotype", Georgia, serif;
  --mine: #f5a623;
  --tint: color-mix(in srgb, var(--primary-text) 12%, var(--card));
}

.flow > section { border-top: 1px solid var(--border) }
.as-typed { white-space: pre-wrap; overflow-wrap: anywhere }
.question-number { flex: none; min-width: 1.5rem; color: var(--primary-text); font: 700 1.15rem var(--font-heading) }
.apart { justify-content: space-between }
.top { align-items: start }
.with-sidebar { display: grid; gap: 2rem; grid-template-columns: minmax(0, 1fr); align-items: start }

/* An address has no spaces to break at, and any of these may hold one. */
.address, .banner p, .reasons small, .judges td, dialog p { overflow-wrap: anywhere }
.address { display: block; white-space: normal; color: var(--muted-foreground) }

/* Each question has a card, with its wording on one side and its estimates on the other. */
.cards { display: grid; gap: .75rem; padding: 0; list-style: none }
.cards > li { display: grid; grid-template-columns: minmax(0, 1fr); gap: .6rem 2rem; align-items: start; margin: 0 }

.bottom-bar { position: sticky; bottom: 4.5rem; display: flex; flex-wrap: wrap; gap: .5rem .75rem; align-items: center; padding: .7rem 1.25rem; border: 1px solid var(--border); border-radius: var(--radius); background: var(--card); box-shadow: 0 4px 20px #0002 }

@media (width > 60rem) {
  .cards > li { grid-template-columns: minmax(0, 1fr) 26rem }
  .bottom-bar { bottom: 1rem }
  .bottom-bar .own-mark { margin: 0 }
  .with-sidebar { grid-template-columns: minmax(0, 1fr) 21rem }
}

@media (max-width: 60rem) {
  .sidebar-first > :last-child { order: -1 }
  .bottom-bar .own-mark { order: -1; flex-basis: 100%; max-width: none; font-size: .85rem }
}

@media screen {
  .print-only { display: none }
}

@media print {
  .findings { zoom: .85 }
  .screen-only, .shell > header { display: none }

  /* A notice may quote a pasted list of candidates that wasn't saved. */
  #notices { display: none }
}

.sign-in { width: 100%; max-width: 24rem; margin-inline: auto }
.signed-out { visibility: hidden }
.sign-in-again { width: 26rem; border: 0; background: none; box-shadow: none }
.sign-in-again[open] { display: grid; gap: 1rem }
.sign-in-again > .row { order: -1 }
.sign-in-again::backdrop { background: var(--background) }
