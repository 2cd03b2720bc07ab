.stack { --gap: .6rem }
.figures { display: flex; flex-wrap: wrap; gap: .1rem 1rem; justify-content: space-between; color: var(--muted-foreground); font-size: .85rem }
.figures span:not(.warning) b { color: var(--foreground) }
.reasons { display: grid; gap: .5rem; padding-inline-start: 2.25rem; list-style: none }
.reasons:empty { display: none }
.reasons li { margin: 0; padding-inline-start: .7rem; border-inline-start: 2px solid var(--border) }
.reasons q { font-style: italic }
.reasons small { display: block; color: var(--muted-foreground) }
