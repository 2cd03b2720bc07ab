.impact { break-inside: avoid }
hgroup { flex: 1 1 20rem }
hgroup p { max-width: none }
.compact { padding-block: .75rem }
.compact h2 { font-size: 1.05rem }
.compact hgroup p { font-size: .85rem }

.detail { display: grid; grid-template-columns: minmax(0, 1fr); gap: 1rem 2.5rem; align-items: start }
.nearby :global(tr):has(.at-mark) { --row-background: var(--tint); font-weight: 700 }

@media (width > 48rem), print {
  .detail { grid-template-columns: minmax(0, 1fr) 18rem }
}
