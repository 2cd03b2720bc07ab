.steps { display: grid; grid-template-columns: repeat(4, 1fr); gap: .5rem; padding: 0 0 .6rem; list-style: none }
li { display: flex; gap: .6rem; align-items: center; margin: 0; padding-top: .7rem; border-top: 3px solid var(--border); color: var(--muted-foreground) }
li.passed, li[aria-current] { border-color: var(--primary-text) }
li[aria-current] { color: var(--foreground) }
b { display: block; font-weight: 600; line-height: 1.2 }
.step-mark { display: grid; flex: none; place-items: center; width: 1.75rem; height: 1.75rem; border-radius: 50%; background: var(--muted); font-weight: 600 }
[aria-current] .step-mark { background: var(--primary); color: var(--primary-foreground) }

@media (max-width: 40rem) {
  .step-mark { display: none }
  b { font-size: .8rem }
}

@media print {
  .steps { display: none }
}
