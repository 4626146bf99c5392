.comparison { display: grid; gap: 1.25rem }
.original { --print-size: 5rem; background: var(--muted) }
dl { display: grid; grid-template-columns: auto 1fr; align-items: baseline; gap: 0.5rem 2rem; margin: 0 }
dt { color: var(--muted-foreground) }
dd { margin: 0; font-weight: 600 }

@media (min-width: 50rem) {
  .comparison { grid-template-columns: 1fr 2fr }
}
