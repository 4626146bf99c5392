button { height: auto; border: 2px solid var(--border); background: var(--card); font-size: 1.1rem; white-space: normal; touch-action: manipulation }
button[aria-pressed="true"] { border-color: var(--primary); outline: 3px solid var(--primary); outline-offset: -1px }

.choices { display: grid; grid-template-columns: repeat(2, 1fr); gap: 0.625rem }

.marker-map { position: relative }
.marker-map svg { display: block; width: 100%; height: auto; border: 1px solid var(--border); border-radius: var(--radius) }
.marker-map button {
  position: absolute;
  width: 3.75rem;
  height: 3.75rem;
  margin: -1.875rem;
  padding: 0;
  border: 3px solid var(--card);
  border-radius: 50%;
  background: var(--primary);
  color: var(--primary-foreground);
  font-size: 1.5rem;
  font-weight: 700;
}
.marker-map button[aria-pressed="true"] { background: var(--card); color: var(--foreground) }

.markers button { justify-content: start; min-height: 4rem; padding-inline: 0.75rem; text-align: start; font-size: 1rem }
.markers b { min-width: 1.6rem; color: var(--primary-text); font-size: 1.35rem; text-align: center }

.pictures button { --print-size: clamp(3.75rem, 16vw, 7rem); flex-direction: column; justify-content: start; gap: 0; padding: 0.5rem }
.pictures b { font-size: 1.25rem }
.pictures small { color: var(--muted-foreground); font-size: 0.9rem; font-weight: 400; line-height: 1.25 }
.species button:last-child { --print-size: 3rem; grid-column: 1 / -1; flex-direction: row; justify-content: center; gap: 0.75rem }

.compass { position: relative; grid-template: repeat(3, 1fr) / repeat(3, 1fr); width: 100%; max-width: 30rem; aspect-ratio: 1; margin-inline: auto; padding: 0.625rem }
.compass .ground { position: absolute; inset: 0; width: 100%; height: 100%; border: 1px solid var(--border); border-radius: var(--radius) }
.compass button { position: relative; flex-direction: column; gap: 0; padding: 0; border-color: color-mix(in srgb, var(--primary-text) 45%, transparent); border-radius: 1.5rem; background: color-mix(in srgb, var(--card) 72%, transparent); font-size: 1rem; font-weight: 600 }
.arrow :global(svg) { display: block; width: 2.75rem; height: 2.75rem; color: var(--primary-text) }

.snow-patch { width: 100%; max-width: 13rem; height: auto; margin-bottom: 0.5rem; border-radius: var(--radius); background: #d5e4f2; color: #2c4865 }
.snowed_in { opacity: 0.4; filter: blur(3px) }

@media (min-width: 40rem) {
  .markers { grid-template-columns: repeat(4, 1fr) }
  .species { grid-template-columns: repeat(3, 1fr) }
}

/* On a short phone, "Not sure" would otherwise be out of sight. */
@media (max-height: 48rem) and (max-width: 40rem) {
  .species { gap: 0.375rem }
  .species button { --print-size: 3.25rem; padding-block: 0.25rem }
  .species b { font-size: 1.1rem }
  .species small { font-size: 0.8rem }
}
