.overview { display: grid; grid-template-columns: minmax(0, 1fr); gap: 0.75rem; padding: 1rem }
.desk { display: grid; grid-template-columns: minmax(0, 1fr); align-items: start; gap: 1.5rem }
