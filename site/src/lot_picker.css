/* The list opens above the field or below it, and would cover a note that wasn't beside it. */
.lot-search { display: flex; align-items: end; gap: .75rem }
.lot-search > label { flex: 1; min-width: 0; margin: 0 }
.cut-short { max-width: 8rem; line-height: 1rem }
