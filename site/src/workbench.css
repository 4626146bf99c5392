.desk { display: grid; grid-template-columns: minmax(0, 1fr); align-items: start; gap: 1.5rem }

.join-bar { position: sticky; bottom: 4.5rem; display: flex; flex-wrap: wrap; align-items: center; gap: 0.5rem; padding: 0.75rem 1rem; border-color: var(--primary); box-shadow: 0 0.5rem 2rem #0003 }
.join-bar p { flex: 1 1 12rem; margin: 0 }

@media (min-width: 50rem) {
  .join-bar { bottom: 1rem }
}

@media (min-width: 60rem) {
  .desk { grid-template-columns: minmax(0, 8fr) minmax(0, 7fr) }
}
