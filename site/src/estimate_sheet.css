.estimate { display: flex; flex-wrap: wrap; gap: .25rem .6rem; align-items: center }
.estimate small { flex-basis: 100% }
.estimate [type=range] { flex: 1; min-width: 0 }
.estimate [inputmode] { flex: none; width: 4rem; font-size: 1.1rem; font-weight: 600; text-align: center; scroll-margin-block: 10rem }
.unset { opacity: .5; filter: grayscale(1) }
.saved { display: flex; width: 1rem }
.reason { display: flex; flex-wrap: wrap; grid-column: 1 / -1; gap: .25rem .75rem; align-items: baseline; margin-top: -.4rem; padding-inline-start: 2.25rem }
.reason form { flex: 1 }
progress { flex: 1 1 2rem; width: 2rem; max-width: 12rem }
