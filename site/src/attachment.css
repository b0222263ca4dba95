a, .thumbnail { justify-self: start }
.thumbnail { display: grid; gap: .25rem; width: 11rem; overflow-wrap: anywhere; cursor: zoom-in }
.thumbnail img { width: 11rem; height: 8rem; object-fit: cover; border-radius: var(--radius); background: var(--muted) }
.viewer { width: 60rem }
.picture { height: 65dvh; margin-top: 1rem }
