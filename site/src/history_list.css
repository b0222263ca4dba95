.history { display: grid; gap: .8rem; list-style: none; padding: 0 }
li { display: grid; grid-template-columns: minmax(0, 1fr) auto; gap: .3rem 1rem; margin: 0; overflow-wrap: anywhere }
li > * { margin: 0 }

@media (max-width: 40rem) {
  li { grid-template-columns: minmax(0, 1fr) }
}
