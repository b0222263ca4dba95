.welcome { display: grid; grid-template-columns: 1.1fr 1fr; align-items: center; min-height: 100dvh }
.pitch {
  align-self: stretch; display: grid; align-content: center; gap: 1.5rem;
  padding: 3rem clamp(1.5rem, 7vw, 7rem); background: #4a1420; color: #f6ece2; font-size: 1.1rem;
}
.pitch > * { margin: 0 }
.house { display: flex; gap: .6rem; align-items: center; color: #e2c188; letter-spacing: .12em; text-transform: uppercase; font-size: .85rem }
h1 { font-size: clamp(2rem, 4.4vw, 3.6rem); line-height: 1.08; font-weight: 400; color: inherit }
ol { display: grid; gap: .6rem; margin: 0; padding: 1.5rem 0 0 1.3rem; border-top: 1px solid #ffffff30 }
li::marker { color: #e2c188; font-family: var(--font-heading) }

@media (max-width: 48rem) {
  .welcome { grid-template-columns: 1fr; align-content: start; gap: 1.5rem; padding-bottom: 2rem }
  .pitch { padding-block: 2rem; gap: 1rem; font-size: 1rem }
  ol { display: none }
}
