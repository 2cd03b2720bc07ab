button { height: auto; padding-block: .35rem; color: inherit; font-weight: 400; text-align: start; text-decoration-color: var(--border) }
button:hover { color: var(--primary-text); text-decoration-color: currentColor }

@media print {
  button { min-width: 13.5rem; font-size: .8rem }
}
