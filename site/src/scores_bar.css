.scores-bar p { flex: 1 1 20rem; max-width: none }

/* Ten thousand rows mustn't push a dialog's buttons or its message out of reach. */
textarea, .candidates { max-height: 45dvh }
.candidates :global(td) { overflow-wrap: anywhere }
