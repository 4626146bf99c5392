.counts { display: flex; flex-wrap: wrap; align-items: center; gap: 0.75rem 2rem }
small { display: block; color: var(--muted-foreground); font-size: 0.85rem; font-weight: 400 }

.estimate { display: flex; align-items: center; gap: 0.75rem; min-width: 16rem; margin: 0; padding-inline: 0.5rem; font-size: 1.25rem; font-weight: 600; line-height: 1.25 }
.estimate b { color: var(--primary-text); font: 700 3.75rem / 1 var(--font-heading); font-variant-numeric: lining-nums }

.tallies { display: grid; flex: 1 1 40rem; grid-template-columns: repeat(3, 1fr); gap: 0.25rem }
.tallies button { --print-size: 2rem; justify-content: start; gap: 0.4rem; height: auto; padding: 0.5rem 0.25rem; text-align: start }
.tallies b { color: var(--foreground); font-size: 1.35rem; line-height: 1.1 }
.tallies [aria-pressed="true"] { box-shadow: inset 0 0 0 2px var(--primary) }

.snow-clock { display: flex; align-items: center; gap: 0.4rem; overflow-x: auto; padding: 0.85rem 0.25rem 0.25rem; border-top: 1px solid var(--border) }
.snow-clock button { flex: none; gap: 0.6rem; border-radius: 2rem }
.snow-clock button:first-child { margin-inline-end: 1rem }
.snow-clock [aria-pressed="true"] { background: var(--primary); color: var(--primary-foreground) }
.snowfall { display: flex; color: var(--primary-text) }

@media (min-width: 50rem) {
  .tallies { grid-template-columns: repeat(6, 1fr) }
  .tallies button { --print-size: 2.5rem; padding-inline: 0.6rem }
}

@media (prefers-reduced-motion: no-preference) {
  .estimate b { animation: settle 0.5s ease-out }
}

@keyframes settle { from { opacity: 0; translate: 0 -0.4em } }
