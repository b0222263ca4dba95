.private { background: var(--warning-soft) }

/* A printed complaint may be handed to its buyer. */
@media print { section.card.private { display: none !important } }
