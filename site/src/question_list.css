.question-row { display: flex; flex: 1; flex-wrap: wrap; gap: .25rem .6rem; align-items: center; min-width: 0 }
.question-row p { flex: 1 1 14rem; margin: .25rem 0 }
.question-row .badge { margin-inline-start: auto }
.new-question { display: grid; grid-template-columns: minmax(0, 1fr) 5.5rem; gap: 1rem }
