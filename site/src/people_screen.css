@media (max-width: 40rem) {
  li > div { flex-basis: 100% }
}
