.private { background: var(--warning-soft) }
