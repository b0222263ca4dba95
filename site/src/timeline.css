.timeline { list-style: none; margin: 0; padding: 0; display: grid; gap: 0 }
li { display: grid; grid-template-columns: 6.5rem 7rem minmax(0, 1fr); column-gap: 1rem; margin: 0; padding-inline: .5rem; break-inside: avoid }
.when { display: grid; align-content: start; padding-block: .7rem; text-align: end; font-variant-numeric: tabular-nums }
.what { display: grid; gap: .2rem; align-content: start; padding-block: .7rem; overflow-wrap: anywhere }
h3, p { margin: 0 }
h3 { font-size: 1em; font-weight: 600 }
small { color: var(--muted-foreground) }

.lanes { display: grid; grid-template-columns: repeat(4, 1fr) }
.lane {
  --line: color-mix(in oklab, var(--lane) 30%, transparent);
  display: flex; justify-content: center; align-items: start; padding-top: .65rem;
  background: linear-gradient(var(--line), var(--line)) bottom / 2px 100% no-repeat;
  print-color-adjust: exact;
}
.start .lane { background-size: 2px calc(100% - 2.1rem) }
.start { min-height: 3.2rem }
.head { color: var(--lane); display: flex; font-size: 1.1rem; padding-top: .15rem }
.dot {
  display: grid; place-items: center; flex: none; width: 1.5rem; height: 1.5rem; border-radius: 50%;
  border: 2px solid var(--lane); background: var(--lane); color: var(--background);
  font-size: .75rem; font-weight: 700; line-height: 1;
}

.idle .dot { background: var(--background); color: var(--lane) }
.idle :is(h3, q, strong) { color: var(--muted-foreground); font-weight: 400 }
.bid { background: color-mix(in oklab, var(--primary) 9%, transparent); border-radius: var(--radius); print-color-adjust: exact }
.bid .dot { border-color: var(--primary); background: var(--primary); color: var(--primary-foreground); border-radius: .35rem }

@media screen and (max-width: 40rem) {
  li { grid-template-columns: 4.6rem minmax(0, 1fr); column-gap: .75rem; padding-inline: .25rem }
  .lanes { grid-area: 1 / 1 / span 2; grid-template-columns: repeat(4, 1.15rem) }
  .when { display: flex; gap: .5rem; align-items: baseline; padding-bottom: 0 }
  .what { padding-top: 0 }
  .head { font-size: .9rem }
}
