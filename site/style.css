@import "stet/look";

/* The oxblood of a saleroom's walls, with a catalog's serif for headings and quoted wording. */
@palette { color: #7d2235; gray: warm }

:root {
  --font-heading: "Iowan Old Style", "Palatino Linotype", Palatino, Georgia, serif;
  --radius: .4rem;
}

h1, h2, .brand { font-family: var(--font-heading); letter-spacing: 0 }
h1 { font-size: 1.9rem; font-weight: 500; overflow-wrap: anywhere }
h2 { font-size: 1.25rem; font-weight: 600 }

.me { display: flex; align-items: center; gap: .5rem; color: inherit; text-decoration: none; line-height: 1.15 }
.me small { display: block; text-transform: capitalize }

/* Forms */
.short { max-width: 30rem }
.pair { display: grid; grid-template-columns: repeat(auto-fit, minmax(min(15rem, 100%), 1fr)); gap: 1rem }
dialog.roomy { width: 42rem }
textarea[rows="1"] { min-height: 0 }

/* Signing in */
.sign-in { width: 100%; max-width: 24rem; margin-inline: auto }
.signed-out { visibility: hidden }
.sign-in-again { width: 26rem; border: 0; background: none; box-shadow: none }
.sign-in-again[open] { display: grid; gap: 1rem }
.sign-in-again > .row { order: -1 }
.sign-in-again::backdrop { background: var(--background) }
fieldset[name=code] { display: contents }
