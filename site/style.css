@import "stet/look";

/* The colors are a bookbinder's: wine-red cloth and warm paper. */
@palette { color: #8a2f3f; gray: warm }

:root {
  --font-heading: "Iowan Old Style", "Palatino Linotype", Palatino, Georgia, "Liberation Serif", serif;
  --font-size: 1rem;
  --radius: 0.6rem;
  --background: light-dark(#fdfaf4, #171412);
  --tint: color-mix(in srgb, var(--primary) 11%, transparent);
  --partner: light-dark(#1f6f6b, #6cc7c0);
}

h1 { font-size: 2.1rem }
h2 { font-size: 1.55rem }
h3 { font-size: 1.35rem }
h1, h2, h3 { font-family: var(--font-heading); overflow-wrap: anywhere }
main > section { border-top: 3px double var(--border); padding-top: 1.25rem }

.columns { --gap: 2.5rem }
.columns > * { --gap: 1rem }
.starting { align-items: center }
.stats dt + dd { font-size: clamp(1.5rem, 4vw, 2rem) }
.brand { font-family: var(--font-heading); font-size: 1.2rem }
.account-link { display: flex; align-items: center; gap: 0.5rem; color: inherit; text-decoration: none }
.lead { font-family: var(--font-heading); font-size: 1.35rem; font-style: italic; color: var(--muted-foreground) }
.short-form { max-width: 32rem }
.field-pairs { display: grid; grid-template-columns: repeat(auto-fit, minmax(11rem, 1fr)); gap: 1rem }
.blurb { max-width: 42rem; overflow-wrap: anywhere }

.with-cover {
  display: grid;
  grid-template-columns: var(--cover-width, clamp(5rem, 14vw, 8rem)) minmax(0, 1fr);
  align-items: start;
  gap: clamp(1rem, 3vw, 1.5rem);
}

.with-cover > .stack { --gap: 0.6rem }

.cards {
  display: grid;
  grid-template-columns: repeat(auto-fill, minmax(min(19rem, 100%), 1fr));
  gap: 1rem;
  padding: 0;
}

.person { display: flex; align-items: center; gap: 0.75rem; overflow-wrap: anywhere }
.person small, .activity { display: block }

/* Signing in */
.welcome {
  display: grid;
  grid-template-columns: repeat(auto-fit, minmax(min(20rem, 100%), 1fr));
  place-content: center;
  align-items: center;
  gap: 3rem;
  max-width: 62rem;
  min-height: 100dvh;
  margin-inline: auto;
  padding: 2rem 1.25rem;
}

.welcome h1 { font-size: clamp(2.2rem, 5vw, 3.2rem); color: var(--primary-text) }
.sign-in { width: 100%; max-width: 24rem; margin-inline: auto }
.signed-out { visibility: hidden }
.sign-in-again { width: 26rem; border: 0; background: none; box-shadow: none }
.sign-in-again[open] { display: grid; gap: 1rem }
.sign-in-again > .row { order: -1 }
.sign-in-again::backdrop { background: var(--background) }
fieldset[name=code] { display: contents }
