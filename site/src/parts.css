.banner { display: flex; flex-wrap: wrap; gap: .75rem; align-items: center; padding: 1rem 1.25rem; border-radius: var(--radius); background: var(--tint) }
.banner > div { flex: 1 1 20rem }
.banner p { max-width: 56rem }
.banner h2 { margin-bottom: .2rem }

.profile { padding: .1rem 1rem; border-inline-start: 3px solid var(--primary-text) }
.profile p { margin-top: .25rem; max-width: 48rem }

.question-heading { display: flex; flex-direction: row; gap: .75rem; align-items: baseline }
.question-heading p { flex: 1; max-width: none }
.question-heading .badge { flex: none }

.question-row { display: flex; flex: 1; flex-wrap: wrap; gap: .25rem .6rem; align-items: center; min-width: 0 }
.question-row p { flex: 1 1 14rem; margin: .25rem 0 }
.question-row .badge { margin-inline-start: auto }
