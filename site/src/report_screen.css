.report { display: grid; align-content: start; gap: 1rem; width: 100%; max-width: 42rem; margin-inline: auto; padding: 1rem 1rem 2rem; scroll-margin-top: 5rem }
h1, h2, p { margin: 0 }
h1 { font-size: clamp(1.6rem, 6vw, 2rem); outline: none }
p { font-size: 1rem }

.progress { display: grid; grid-template-columns: repeat(4, minmax(0, 1fr)); gap: 0.375rem; padding: 0; list-style: none }
.progress button { flex-direction: column; gap: 0; width: 100%; height: 3.75rem; padding: 0 }
.progress small { color: var(--muted-foreground) }
.progress [aria-current] { border-color: var(--primary); box-shadow: inset 0 -4px var(--primary) }

.summary { --print-size: 4.5rem; display: flex; align-items: center; gap: 1rem }
.summary h2 { font-size: 1.35rem }

.when { display: grid; grid-template-columns: auto 1fr auto; align-items: center; gap: 0.5rem; padding: 0.75rem; text-align: center }
.when b { display: block; font-size: 1.5rem }

form > button { width: 100% }

.thanks { display: grid; justify-items: center; gap: 1rem; padding-block: 3rem 1.5rem; text-align: center }
