@import "stet/look";

/* The oxblood of a saleroom's walls, with a catalog's serif for headings and quoted wording. */
@palette { color: #7d2235; gray: warm }

:root {
  --font-heading: "Iowan Old Style", "Palatino Linotype", Palatino, Georgia, serif;
  --radius: .4rem;
}

h1, h2, .brand { font-family: var(--font-heading); letter-spacing: 0 }
h1 { font-size: 1.9rem; font-weight: 500; overflow-wrap: anywhere }
h2 { font-size: 1.25rem; font-weight: 600 }

.me { display: flex; align-items: center; gap: .5rem; color: inherit; text-decoration: none; line-height: 1.15 }
.me small { display: block; text-transform: capitalize }

/* A screen with a narrow column beside its main one */
.with-aside { display: grid; grid-template-columns: minmax(0, 1fr) 21rem; gap: 2.5rem; align-items: start }
.sections { display: grid; grid-template-columns: minmax(0, 1fr); gap: 2rem }
.sections > section { display: grid; grid-template-columns: minmax(0, 1fr); gap: .9rem; margin: 0 }
.sections > section:not(.card) { border: 0; padding: 0 }
.sections > :not(dialog), .sections > section > *, .tight > *, dialog form > p { margin-block: 0 }
.alert { max-width: none }
.sections > section > button { justify-self: start }
.flags { --gap: .3rem }
.tight { --gap: .2rem }
@media print, (max-width: 62rem) { .with-aside { grid-template-columns: minmax(0, 1fr) } }

/* What people wrote */
.wording, q { font-family: var(--font-heading); font-size: 1.08em }
.wording, .written, q { white-space: pre-line; overflow-wrap: anywhere }
.facts { display: grid; grid-template-columns: minmax(0, 1fr); gap: .7rem; margin: 0 }
.facts > div { display: block }
.facts dt { color: var(--muted-foreground); font-size: .85em; font-weight: 400 }
.facts dd { margin: 0; overflow-wrap: anywhere }
.notice-footer { gap: .1rem 1rem }
.notice-footer button { font-size: .875em }

/* Each channel has a color, wherever it's drawn. */
.lane-room { --lane: light-dark(#a85a0a, #eba653) }
.lane-online { --lane: light-dark(#1f63a8, #7db4ee) }
.lane-telephone { --lane: light-dark(#1d7a58, #66c9a3) }
.lane-written { --lane: light-dark(#7550a8, #bda0e8) }
.channel { display: flex; align-items: baseline; gap: .4rem; font-weight: 600 }
.channel svg { align-self: center; color: var(--lane) }

/* Wording that a notice has changed */
mark { background: light-dark(#fbecc4, #54421a); color: inherit; padding: .05em .2em; border-radius: .2em; box-decoration-break: clone }
.disputed { color: var(--primary-text) }

/* The tables of wording hold sentences, so their cells need more room than a figure's. */
@media print, (width > 40rem) {
  :is(.comparison, .replay) td { padding-block: .6rem; vertical-align: baseline }
  .comparison td.told { background: color-mix(in oklab, var(--primary) 5%, transparent) }
}
@media screen and (width <= 40rem) {
  .comparison tbody tr { display: grid; grid-template-columns: minmax(0, 1fr); row-gap: .4rem }
  .comparison tbody td { grid-column: 1 }

  /* An undisputed detail says so beside its name, and gives the catalog's words only if they differ. */
  .comparison tbody tr:has(.undisputed) { grid-template-columns: minmax(0, 1fr) auto; row-gap: 0 }
  .comparison tr:has(.undisputed) td { grid-column: 1 / -1; min-height: 0; margin: 0 }
  .comparison tr:has(.undisputed) td:first-child { grid-area: 1 / 1; padding-bottom: 0 }
  .comparison tr:has(.undisputed) td:last-child { grid-area: 1 / 2 }
  .comparison tr:has(.undisputed) td:last-child::before,
  .comparison tr:has(.undisputed):not(:has(mark)) td:nth-child(2) { display: none }
}

.sum { white-space: nowrap; font-variant-numeric: tabular-nums }

/* Six columns have to fit beside the aside, so the words give way, and no sum is cut off. */
.others td.wrap { min-width: 5rem; overflow-wrap: anywhere }
@media (62rem < width <= 72rem) {
  .others :is(th, td):not(:last-child) { padding-inline-end: 0 }
  .others td:first-child { white-space: normal }
}

/* The desk's total can be far wider than its counts. */
@media (width > 40rem) {
  .stats { display: flex; flex-wrap: wrap }
  .stats > div { flex: 1 1 auto }
}
.stats > div:last-child { grid-column: 1 / -1 }

/* Decisions */
.verdict { border-inline-start: 4px solid var(--destructive) }
.verdict.upheld { border-inline-start-color: var(--success) }
.verdict h2 { font-size: 1.5rem }
.terms { display: flex; flex-wrap: wrap; gap: .7rem 2.5rem }
.terms dd { font-weight: 600 }
.drift { border-color: var(--warning-mark) }
.letter { max-width: 52rem }

/* A printed complaint may be handed to its buyer, so whatever they can't see is `on-screen`. The
   page's own notices can quote what was typed. */
@media print { .on-screen, #notices { display: none !important } }
@media screen { .on-paper { display: none !important } }

/* Forms */
.choices { display: flex; flex-flow: row wrap; gap: .5rem; border: 0; padding: 0 }
.choices label {
  display: flex; flex: 1 1 7rem; align-items: center; gap: .5rem; padding: .6rem .75rem; cursor: pointer;
  border: 1px solid var(--border); border-radius: var(--radius);
}
.choices label:has(:checked) { border-color: var(--primary); background: var(--accent) }
.remedies label { flex-basis: 100% }
.choices svg { color: var(--lane) }
.long { max-width: 46rem }
.short { max-width: 30rem }
.pair { display: grid; grid-template-columns: repeat(auto-fit, minmax(min(15rem, 100%), 1fr)); gap: 1rem }
dialog.roomy { width: 42rem }
dialog.roomy [role=combobox] { width: 100% }
textarea[rows="1"] { min-height: 0 }

/* Signing in */
.sign-in { width: 100%; max-width: 24rem; margin-inline: auto }
.signed-out { visibility: hidden }
.sign-in-again { width: 26rem; border: 0; background: none; box-shadow: none }
.sign-in-again[open] { display: grid; gap: 1rem }
.sign-in-again > .row { order: -1 }
.sign-in-again::backdrop { background: var(--background) }
fieldset[name=code] { display: contents }
