.opinions { columns: 11rem; column-gap: 2rem; padding: 0; list-style: none }
li { display: flex; gap: .3rem; margin: 0; padding-block: .3rem; border-bottom: 1px solid var(--border); break-inside: avoid }
li > :first-child { flex: 1 }
