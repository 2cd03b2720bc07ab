.papers { display: grid; grid-template-columns: repeat(auto-fill, minmax(min(19rem, 100%), 1fr)); gap: 1rem; padding: 0; list-style: none }
.papers li { display: grid; margin: 0 }
.papers a { display: flex; flex-direction: column; gap: .6rem; color: inherit; text-decoration: none }
.papers a:hover { border-color: var(--primary-text) }
h3 { margin: 0; font-size: 1.2rem; overflow-wrap: anywhere }
.papers p { margin: 0 }
.outcome b { color: var(--primary-text); font: 700 1.75rem/1 var(--font-heading) }
