.new-question { display: grid; grid-template-columns: minmax(0, 1fr) 5.5rem; gap: 1rem }
