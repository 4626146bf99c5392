.survey-map { overflow: hidden; margin: 0; border: 1px solid var(--border); border-radius: calc(var(--radius) * 1.5); background: var(--card) }
svg { display: block; width: 100%; height: auto }
figcaption { margin: 0; padding: 0.6rem 1rem; color: var(--muted-foreground); font-size: 0.8rem }
figcaption b { color: var(--foreground); font-size: 1.1rem }

text { font-size: 15px; text-anchor: middle }
.post rect { fill: var(--muted-foreground) }
.post-number { fill: var(--card); font-weight: 700 }
.place { fill: var(--foreground); stroke: var(--background); stroke-width: 4; stroke-linejoin: round; paint-order: stroke }
.more { font-weight: 700 }
.scale { fill: none; stroke: var(--muted-foreground); stroke-width: 2 }

.route { fill: none; stroke: var(--species); stroke-width: 5; stroke-linejoin: round }
.route.offer { stroke-width: 3; stroke-dasharray: 9 7 }
.pin { color: var(--species) }
.pin circle { fill: var(--card); stroke: currentColor; stroke-width: 2.5 }
.pointer { fill: currentColor }

.pin, .route { transition: opacity 0.2s }
svg:has(.lit) .pin:not(.lit), svg:has(.lit) .route:not(.lit) { opacity: 0.2 }

/* Dozens of lines would be a tangle, so they stay faint until their card is pointed at. */
.busy .route:not(.lit) { stroke-opacity: 0.15 }

@media (min-width: 60rem) {
  .survey-map { position: sticky; top: 4.5rem }
}
