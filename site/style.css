@import "stet/look";

@palette { color: #24587f; gray: cool }

:root {
  --radius: 0.75rem;
  --font-heading: "Iowan Old Style", Charter, Georgia, serif;
}

/* On the right, a toast would cover the next Join button. */
.toasts { --toasts-inset: auto auto 4.5rem 1rem; text-wrap: balance }

.people li > div { flex-basis: 17rem }
.list small { white-space: normal }
.field-pairs { display: grid; grid-template-columns: repeat(auto-fit, minmax(max(14rem, 40%), 1fr)); gap: 1rem }
.cards { display: grid; gap: 0.75rem; padding: 0; list-style: none }

/* A button for a gloved thumb. */
.big { min-width: 4rem; min-height: 4rem; font-size: 1.15rem; touch-action: manipulation }

/* Each species has one color, on the map and everywhere else. */
.species-lynx { --species: light-dark(#9a6408, #efbd5b) }
.species-wolf { --species: light-dark(#3f5aa8, #9db3f5) }
.species-fox { --species: light-dark(#c2410c, #fb9a6b) }
.species-wolverine { --species: light-dark(#86398f, #dba0e3) }
.species-hare { --species: light-dark(#0f766e, #62d2c4) }
.species-moose { --species: light-dark(#5f4632, #cdb49e) }
.species-unknown { --species: light-dark(#64748b, #a3b1c4) }

.footprint { flex: none; width: var(--print-size, 2.5rem); height: var(--print-size, 2.5rem); color: var(--species) }
.with-print { --print-size: 1.5rem; display: inline-flex; align-items: center; gap: 0.4rem; vertical-align: middle }
.wandering-track { width: 100%; max-width: 26rem; height: auto; color: var(--primary-text) }

.own-report { --print-size: 3.5rem; display: flex; flex-wrap: wrap; align-items: center; gap: 1rem }
.own-report > div { flex: 1 1 12rem }
.own-report h2 { font-size: 1.2rem }
.own-report p { margin: 0; font-size: 1rem }
.own-report button, .confirm-buttons button { min-height: 3.5rem; padding-inline: 1.25rem; font-size: 1rem }

.welcome {
  display: grid;
  grid-template-columns: repeat(auto-fit, minmax(min(20rem, 100%), 1fr));
  place-content: center;
  align-items: center;
  gap: 2rem 3rem;
  max-width: 60rem;
  min-height: 100dvh;
  margin-inline: auto;
  padding: 1.5rem;
}
.welcome h1 { font-size: clamp(2rem, 5vw, 3rem); line-height: 1.1 }
.welcome h1 ~ p { font-size: 1.1rem }
.welcome :is(input, button) { width: 100%; min-height: 3rem; font-size: 1rem }

.sign-in { width: 100%; max-width: 24rem; margin-inline: auto }
.signed-out { visibility: hidden }
.sign-in-again { width: 26rem; border: 0; background: none; box-shadow: none }
.sign-in-again[open] { display: grid; gap: 1rem }
.sign-in-again > .row { order: -1 }
.sign-in-again::backdrop { background: var(--background) }
fieldset[name=code] { display: contents }
