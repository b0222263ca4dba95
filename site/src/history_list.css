.history { display: grid; gap: .8rem; list-style: none; padding: 0 }
li { display: grid; grid-template-columns: minmax(0, 1fr) auto; gap: .3rem 1rem; margin: 0; overflow-wrap: anywhere }
li > * { margin: 0 }

a { justify-self: start }
blockquote { grid-column: 1 / -1; padding: .7rem .9rem; border: 0; border-radius: var(--radius); background: var(--muted); color: inherit }
.buyers blockquote { background: var(--selected) }

@media (max-width: 40rem) {
  li { grid-template-columns: minmax(0, 1fr) }
}
