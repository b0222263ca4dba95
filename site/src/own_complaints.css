.tickets { display: grid; grid-template-columns: repeat(auto-fill, minmax(min(21rem, 100%), 1fr)); gap: 1rem; list-style: none; padding: 0 }
li { position: relative; display: grid; gap: .4rem; justify-items: start; align-content: start; margin: 0; overflow-wrap: anywhere }
li > * { margin: 0 }
li:hover { border-color: var(--primary) }
h2 a { color: inherit; text-decoration: none }

/* The title's link covers its whole card. */
h2 a::after { content: ""; position: absolute; inset: 0 }
