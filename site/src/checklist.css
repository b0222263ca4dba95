ol { display: grid; gap: 0; list-style: none; padding: 0; counter-reset: step }
li {
  display: grid; grid-template-columns: 1.75rem minmax(0, 1fr) auto; gap: .1rem .9rem;
  margin: 0; padding-block: .7rem; border-top: 1px solid var(--border); counter-increment: step;
}
h3 { grid-column: 2; margin: 0; font-size: 1em; font-weight: 600 }
li p { grid-column: 2; margin: 0; color: var(--muted-foreground); overflow-wrap: anywhere }
li :is(button, .button) { grid-area: 1 / 3 / span 2; align-self: center }
.tick {
  grid-row: 1 / span 2; display: grid; place-items: center; width: 1.75rem; height: 1.75rem;
  border: 1px solid var(--muted-foreground); border-radius: 50%; font-size: .85rem;
}
li:not(.done) .tick::before { content: counter(step) }
.done .tick { border: 0; background: var(--primary); color: var(--primary-foreground) }

@media (max-width: 40rem) {
  li :is(button, .button) { grid-area: auto / 2; justify-self: start; margin-top: .4rem }
}
