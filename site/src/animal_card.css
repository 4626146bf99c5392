.tracks-card { padding: 0.75rem 1rem 0.25rem }
.tracks-card:has(:checked) { border-color: var(--primary); box-shadow: 0 0 0 1px var(--primary) }

.top { display: flex; flex-wrap: wrap; align-items: center; gap: 0.5rem 0.75rem; padding-bottom: 0.75rem }
.top hgroup { flex: 1 1 8rem; gap: 0 }
.top p { margin: 0 }

ul { margin: 0; padding: 0; list-style: none }
ul > li { display: flex; align-items: center; gap: 0.75rem; margin: 0; padding-block: 0.45rem; border-top: 1px solid var(--border) }
ul > li > div { flex: 1; min-width: 0; overflow-wrap: anywhere }
small { display: block; color: var(--muted-foreground) }

.heading { display: grid; flex: none; place-items: center; width: 1.75rem; height: 1.75rem; margin-inline: 0.375rem; border-radius: 50%; background: color-mix(in srgb, var(--species) 14%, transparent); color: var(--species); font-weight: 700 }
